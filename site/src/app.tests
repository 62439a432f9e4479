import test_tabs { css, open_tab }
import ./page_helpers { hear, ledger, pass_mornings, put_save, resume_after, save_of, stake, start }
import ./rules/land { Boundary }
import ./rules/move_helpers { stake_and_rule, waits }

with test_tabs

test "waiting turns the calendar, and a reload keeps the place" {
  tab = start()
  expect tab.is_visible("Morning 1 of 12")
  tab.click("Wait for tomorrow")
  tab.reload()
  expect tab.is_visible("Morning 2 of 12")
}

test "the shore is drawn where the bank is now" {
  expect open_tab("/").attribute(css(".shore"), "d") == "M 50 180 L 750 200"
}

test "the prologue shows once, and the rules can be read again" {
  tab = start()
  tab.reload()
  expect not tab.is_visible("Take up the rope")
  tab.click("How to play")
  expect tab.has_text(css("dialog"), "One of the six is lying.")
}

test "the page and its ledger fit a phone, a tablet and a laptop" {
  set_time_limit(120s)
  tab = start()
  hear(tab, "Kawit")
  stake(tab, "thorn hedge", 9, 9)
  pass_mornings(tab, 1)
  stake(tab, "temple ditch", 30, 30)
  expect ledger(tab, "Harvest")[1] == "≈130 / says 96"
  for width in [360, 820, 1100] {
    tab.resize(width, 800)
    expect not tab.overflows_horizontally(css("html"))
    expect tab.bounding_box(css(".ledger table")).width <= tab.bounding_box(css(".desk")).width
  }
}

test "a damaged save starts over, and a forged move is ignored" {
  tab = start()
  stake(tab, "thorn hedge", 9, 12)
  put_save(tab, save_of(tab).replace("12", "9000"))
  tab.reload()
  expect tab.count(css(".stake")) == 1
  put_save(tab, "mud")
  tab.reload()
  tab.click("Take up the rope")
  expect tab.is_visible("Morning 1 of 12")
}

test "aimless clicking breaks nothing" {
  set_time_limit(120s)
  tab = start()
  pass_mornings(tab, 4)
  tab.run_random_steps(60)
}

test "a ledger with gifts in three figures fits a phone, a tablet and a laptop" {
  set_time_limit(120s)
  tab = resume_after(stake_and_rule([(35, 35), (40, 40), (45, 45)], Boundary.all) + waits(12))
  expect ledger(tab, "Harvest")[5] == "280 − 219 = 61 / 45"
  for width in [360, 820, 1100] {
    tab.resize(width, 800)
    expect not tab.overflows_horizontally(css("html"))
    expect tab.bounding_box(css(".ledger table")).width <= tab.bounding_box(css(".desk")).width
  }
}
