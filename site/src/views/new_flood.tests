import test_tabs { css, role }
import ../page_helpers {
  choose_flood, hear, is_in_dialog_frame, pass_mornings, stake, start, start_flood, take_rope,
  take_up_quarrel,
}

with test_tabs

test "another flood starts afresh, with the rope put back" {
  tab = start()
  stake(tab, "old channel", 50, 50)
  choose_flood(tab, 4)
  expect tab.is_visible("Flood no. 4") and tab.is_visible("4 tasks left")
  expect tab.count(css(".stake")) == 0
  expect tab.attribute(css(".sign"), "transform") == "translate(610 716)"
  tab.click("Stake")
  expect tab.value("Knot on the north dike") == "9"
}

test "the same flood again starts afresh too, with the desk and the rope put back" {
  tab = start()
  stake(tab, "thorn hedge", 10, 9)
  tab.click(role(:tab, "Hear"))
  tab.click("Visit Merit")
  take_rope(tab, "old channel")
  take_up_quarrel(tab, "temple ditch")
  choose_flood(tab, 1)
  expect tab.is_visible("Morning 1 of 12") and tab.is_visible("4 tasks left")
  expect tab.count(css(".stake")) == 0
  expect tab.texts(css(".visit h3")) == ["Ipuy, the beekeeper"]
  tab.click(role(:tab, "Quarrels"))
  expect tab.texts(css(".quarrel h3")).map(name => name.lower_ascii()) == ["the eaten hedge"]
  tab.click(role(:tab, "Stake"))
  expect tab.attribute("Take the rope to the thorn hedge", "aria-pressed") == "true"
  expect tab.texts(css(".handle text")) == ["10", "10"]
}

test "a chosen flood keeps its village through moves and a reload" {
  tab = start_flood(4)
  stake(tab, "thorn hedge", 8, 11)
  tab.reload()
  expect tab.is_visible("Flood no. 4")
  expect tab.attribute(css(".shore"), "d") == "M 50 230 L 750 210"
  expect tab.texts(css(".total")) == ["19 staked + 101 unclaimed = 120 beds of land"]
}

test "a bad number is refused, and backing out keeps the game" {
  tab = start()
  stake(tab, "old channel", 50, 50)
  tab.click("New flood")
  for number in ["", "0", "10000", "ibis"] {
    tab.type("Flood number", number)
    expect tab.is_disabled("Let the river rise")
      and tab.is_visible("Choose a number from 1 to 9999.")
  }

  tab.click("Stay here")
  expect tab.count(css(".stake")) == 2
}

test "a second Enter on New flood only closes the question, and Enter in the number starts a flood" {
  tab = start()
  hear(tab, "Merit")
  pass_mornings(tab, 2)
  tab.press_in("New flood", "enter")
  expect tab.count(css("dialog")) == 1
  tab.press("enter")
  for _ in 0..2 {
    expect tab.count(css("dialog")) == 0
    expect tab.is_visible("Flood no. 1") and tab.is_visible("Morning 3 of 12")
    expect tab.texts(css(".doors button")).last() == "Merit ✓"
    tab.reload()
  }

  tab.press_in("New flood", "enter")
  tab.press("shift+tab")
  expect tab.is_focused("Flood number")
  tab.type("Flood number", "472")
  tab.press("enter")
  expect tab.is_visible("Flood no. 472") and tab.is_visible("Morning 1 of 12")
}

test "in a low window, going to the number brings it out from behind the answers" {
  tab = start()
  tab.set_reduced_motion(true)
  tab.resize(568, 260)
  tab.press_in("New flood", "enter")
  tab.press("shift+tab")
  expect is_in_dialog_frame(tab, css("dialog input"))
  expect not tab.bounding_box(css("dialog input")).overlaps(tab.bounding_box(css("dialog footer")))
}
