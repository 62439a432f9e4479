import test_tabs { css, open_tab }
import ./page_helpers {
  buttons, hear, ledger, pass_mornings, put_save, resume, resume_after, rewind, save_of, start,
}
import ./rules/move_helpers { hearings, line_a_day, measurings, old_knots, waits }

with test_tabs

// A game of flood 9999 as the first release saved it, with every kind of move. That flood's truth
// is in rules/floods.tests.
const old_save = `{"seed":9999,"moves":[`
  + `{"work":"sound_river"},{"work":{"hear":"senet"}},{"work":{"challenge":"senet"}},`
  + `{"work":{"ask_to_share":"senet"}},"wait","wait",{"work":{"measure":"hedge"}},`
  + `{"work":{"stake":["hedge","north",10]}},{"work":{"stake":["hedge","south",8]}},"seal"`
  + `],"has_begun":true}`

test "an old save comes back in its own village, with every move's effect" {
  tab = resume(old_save)
  expect tab.is_visible("Flood no. 9999") and tab.is_visible("The Year of Sedge")
  expect tab.has_text(css(".reckoning"), "The river took 15 beds. The liar was Senet.")
  expect ledger(tab, "Had") == ["29", "20", "25", "19", "23", "18"]
  expect ledger(tab, "Beds") == ["–", "–", "–", "–", "–", "18"]
  expect ledger(tab, "Trust") == ["0", "0", "10", "0", "5", "65"]
  expect ledger(tab, "Harvest")[5] == "70 / 43"
  tab.click("Nebet's daybook")
  expect tab.has_text(css(".daybook"), "Senet will accept 2 beds less.")
}

test "a saved dig and ruling come back, and forged ones are ignored" {
  (dig, opposite) = (Move.work(:dig(:hedge)), Move.work(:rule(:hedge, :inland)))
  rulings = [Move.work(:rule(:hedge, :riverward)), opposite]
  first_morning = [dig, opposite] + hearings([:ipuy, :nakht]) + rulings
  tab = resume_after(first_morning + waits(3) + measurings([:hedge]) + [dig, dig])
  expect tab.is_visible("6 of 16") and tab.is_visible("2 tasks left")
  expect ledger(tab, "Trust")[4..] == ["35", "70"]

  // These two moves are newer than `old_save`, and their names can't change either.
  expect save_of(tab).contains(`{"work":{"dig":"hedge"}},{"work":{"rule":["hedge","inland"]}}`)
  expect save_of(tab).contains(`{"work":{"rule":["hedge","riverward"]}}`)
}

// This goes from the last button to the first, since a button may replace those that follow it.
test "a double click on any button saves just what a single click does" {
  set_time_limit(300s)
  (work, mornings) = each(("Hear", 7), ("Measure", 3), ("Stake", 10), ("Quarrels", 0))
  tab = start()
  hear(tab, "Ipuy")
  if work == "Quarrels" { hear(tab, "Nakht") }
  pass_mornings(tab, mornings)
  before = save_of(tab)
  rewind(tab, before, work)
  var moves = 0
  for button in reverse buttons(tab) {
    rewind(tab, before, work)
    tab.double_click(button)
    twice = save_of(tab)
    if twice == before { continue }
    moves += 1
    put_save(tab, before)
    tab.click(button)
    expect (button, twice) == (button, save_of(tab))
  }

  expect moves >= 3
}

// Wherever a press leaves the focus, the same key again mustn't take a step that can't be undone.
test "no key that's pressed over and over on any button erases the game or ends the season" {
  set_time_limit(300s)
  (moves, key) = each(
    (line_a_day(old_knots), "space"),
    (line_a_day(old_knots) + waits(6), "enter"),
    (line_a_day(old_knots) + [:seal], "enter"),
  )

  tab = resume_after(moves)
  before = save_of(tab)
  for button in reverse buttons(tab) {
    put_save(tab, before)
    tab.focus(button)
    for _ in 0..3 { tab.press(key) }
    after = json.decode<Saved>(save_of(tab))
    expect (button, after.seed) == (button, 1) and after.moves.starts_with(moves)
    expect (button, replay(1, after.moves).is_over) == (button, replay(1, moves).is_over)
    tab.press("escape")
  }
}

test "play goes on while the browser's storage is full, and is saved once there's room" {
  tab = open_tab("/")
  tab.set_storage_full(true)
  tab.click("Take up the rope")
  pass_mornings(tab, 2)
  tab.set_storage_full(false)
  pass_mornings(tab, 1)
  tab.reload()
  expect tab.is_visible("Morning 4 of 12")
}
