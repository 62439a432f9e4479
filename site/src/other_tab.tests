import test_tabs { css, role }
import ./page_helpers {
  buttons, hear, pass_mornings, put_save, save_of, start, start_flood, take_rope,
}

with test_tabs

test "a plate that was open in the last flood doesn't open by itself in the next" {
  tab = start()
  pass_mornings(tab, 2)
  tab.click("Plate II: Scarab")
  pass_mornings(start_flood(each(1, 4)), 2)
  expect tab.count(css(".plate")) == 0
  expect tab.is_visible("Plate II: Scarab")
}

test "the rope isn't left in the river when another tab begins a flood with less land" {
  tab = start()
  take_rope(tab, "thorn hedge")
  tab.type("Knot on the north dike", "64")
  _ = start_flood(4)
  expect tab.texts(css(".handle text")) == ["9", "10"]
}

test "the scribe's question goes when another tab begins a flood" {
  tab = start()
  pass_mornings(tab, 11)
  tab.click("End the season")
  _ = start_flood(4)
  expect tab.count(css("dialog")) == 0
}

test "whatever was last pressed, another tab's new flood looks the same here as it does there" {
  set_time_limit(300s)
  other = start_flood(4)
  other.click(role(:tab, "Stake"))
  begun = save_of(other)
  pass_mornings(other, 8)
  (later, expected) = (save_of(other), other.screen())
  other.close()

  tab = start_flood(1)
  hear(tab, "Ipuy")
  pass_mornings(tab, 11)
  last_flood = save_of(tab)
  tab.click(role(:tab, "Stake"))

  // These two dialogs belong to no flood, so they stay open.
  for button in buttons(tab).filter(label => label != "How to play" and label != "New flood") {
    put_save(tab, last_flood)
    take_rope(tab, "thorn hedge")
    tab.click(button)
    for save in [begun, later] { put_save(tab, save) }
    expect (button, tab.count(css("dialog"))) == (button, 0)
    tab.click(role(:tab, "Stake"))
    expect (button, tab.screen()) == (button, expected)
  }
}
