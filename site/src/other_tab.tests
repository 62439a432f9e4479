// Every test of two tabs: what one shows when the other changes the game, and what it may do when
// it hasn't yet heard.
import test_tabs { BrowserTab, css, open_tab, role }
import ./page_helpers {
  buttons, hear, pass_mornings, put_save, resume, rewind, rule, save_after, save_of, start,
  start_flood, take_rope,
}
import ./rules/move_helpers { hearings, waits }

with test_tabs

test "two tabs play one game, and share its tasks" {
  first = start()
  second = open_tab("/")
  hear(first, "Ipuy")
  hear(second, "Merit")
  expect first.is_visible("2 tasks left") and second.is_visible("2 tasks left")
}

test "a plate that was open in the last flood doesn't open by itself in the next" {
  tab = start()
  pass_mornings(tab, 2)
  tab.click("Plate II: Scarab")
  pass_mornings(start_flood(each(1, 4)), 2)
  expect tab.count(css(".plate")) == 0
  expect tab.is_visible("Plate II: Scarab")
}

test "the rope isn't left in the river when another tab begins a flood with less land" {
  tab = start()
  take_rope(tab, "thorn hedge")
  tab.type("Knot on the north dike", "64")
  _ = start_flood(4)
  expect tab.texts(css(".handle text")) == ["9", "10"]
}

test "the scribe's question goes when another tab begins a flood" {
  tab = start()
  pass_mornings(tab, 11)
  tab.click("End the season")
  _ = start_flood(4)
  expect tab.count(css("dialog")) == 0
}

test "whatever was last pressed, another tab's new flood looks the same here as it does there" {
  set_time_limit(300s)
  other = start_flood(4)
  other.click(role(:tab, "Stake"))
  begun = save_of(other)
  pass_mornings(other, 8)
  (later, expected) = (save_of(other), other.screen())
  other.close()

  tab = start_flood(1)
  hear(tab, "Ipuy")
  pass_mornings(tab, 11)
  last_flood = save_of(tab)
  tab.click(role(:tab, "Stake"))

  // These two dialogs belong to no flood, so they stay open.
  for button in buttons(tab).filter(label => label != "How to play" and label != "New flood") {
    put_save(tab, last_flood)
    take_rope(tab, "thorn hedge")
    tab.click(button)
    for save in [begun, later] { put_save(tab, save) }
    expect (button, tab.count(css("dialog"))) == (button, 0)
    tab.click(role(:tab, "Stake"))
    expect (button, tab.screen()) == (button, expected)
  }
}

// The tab shows `shown`, and hasn't yet heard that another has saved `newer`.
fn fall_behind(tab: BrowserTab, shown: Str?, newer: Str) {
  put_save(tab, shown)
  tab.reload()
  put_save(tab, newer, is_heard: false)
}

test "a tab that's a morning behind doesn't end the season without asking" {
  tab = start()
  pass_mornings(tab, 10)
  eleventh = save_of(tab)
  pass_mornings(tab, 1)
  fall_behind(tab, eleventh, save_of(tab))
  tab.click("Wait for tomorrow")
  expect tab.is_visible("Morning 12 of 12")
}

test "a tab that's still at the prologue joins the game, and doesn't erase it" {
  tab = start()
  pass_mornings(tab, 2)
  fall_behind(tab, none, save_of(tab))
  tab.click("Take up the rope")
  expect tab.is_visible("Morning 3 of 12")
}

test "no button, and no yes that it asks for, changes a game that its tab isn't showing" {
  set_time_limit(300s)
  (work, mornings) = each(("Hear", 7), ("Measure", 3), ("Stake", 11))
  moves = hearings([:ipuy]) + waits(mornings)
  shown = save_after(moves)
  newer = each(save_after(moves + hearings([:merit])), save_after(moves, flood: 4))
  tab = resume(shown)
  rewind(tab, shown, work)
  for button in reverse buttons(tab) {
    rewind(tab, shown, work)
    put_save(tab, newer, is_heard: false)
    tab.click(button)
    if tab.texts(css("dialog button")).last() is some(yes) { tab.click(yes) }
    expect (button, save_of(tab)) == (button, newer)
  }
}

test "a tab that hasn't heard of a ruling can't make the opposite one" {
  tab = start()
  for name in ["Ipuy", "Nakht"] { hear(tab, name) }
  open = save_of(tab)
  rule(tab, "thorn hedge", "Nakht")
  fall_behind(tab, open, save_of(tab))
  rule(tab, "thorn hedge", "Ipuy")
  expect tab.is_visible("1 task left") and tab.texts(css(".quarrel header span")) == ["embittered"]
}

test "a yes to sealing is for the survey that was asked about, whatever another tab has done since" {
  set_time_limit(120s)
  first = start()
  pass_mornings(first, 11)
  first.click("End the season")
  put_save(first, save_after([], flood: each(1, 4)), is_heard: false)
  first.click("Go to the harvest")
  expect first.is_visible("Morning 1 of 12") and open_tab("/").is_visible("Morning 1 of 12")
}
