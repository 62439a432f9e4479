import test_tabs { css, open_tab, role }
import ./page_helpers { pass_mornings, put_save, save_of, seal, stake, start, wade_out }

with test_tabs

test "the game in README.md runs as it's shown" {
  set_time_limit(120s)
  tab = start()
  tab.click("Hear Ipuy")
  expect tab.is_visible("Flood no. 1") and tab.is_visible("Remembers 23 beds.")
  wade_out(tab)
  expect tab.is_visible("The river has taken 18 beds.")
  tab.click(role(:tab, "Stake"))
  expect tab.attribute("Take the rope to the thorn hedge", "aria-pressed") == "true"
  stake(tab, "thorn hedge", 8, 8)
  expect tab.is_visible("0 tasks left")
  pass_mornings(tab, 1)
  stake(tab, "cattle path", 18, 17)
  stake(tab, "flax edge", 27, 25)
  pass_mornings(tab, 1)
  stake(tab, "temple ditch", 36, 38)
  stake(tab, "old channel", 48, 47)
  seal(tab)
  expect tab.texts(css(".ending h2")) == ["The Loss Divided"] and tab.count(css(".hungry")) == 0
  expect tab.has_text(css(".reckoning"), "The river took 18 beds. The liar was Kawit.")
}

test "waiting turns the calendar, and a reload keeps the place" {
  tab = start()
  expect tab.is_visible("Morning 1 of 12")
  tab.click("Wait for tomorrow")
  tab.reload()
  expect tab.is_visible("Morning 2 of 12")
}

test "the shore is drawn where the bank is now" {
  expect open_tab("/").attribute(css(".shore"), "d") == "M 50 180 L 750 200"
}

test "the prologue shows once, and the rules can be read again" {
  tab = start()
  tab.reload()
  expect not tab.is_visible("Take up the rope")
  tab.click("How to play")
  expect tab.has_text(css("dialog"), "One of the six is lying.")
}

test "a damaged save starts over, and a forged move is ignored" {
  tab = start()
  stake(tab, "thorn hedge", 9, 12)
  put_save(tab, save_of(tab).replace("12", "9000"))
  tab.reload()
  expect tab.count(css(".stake")) == 1
  put_save(tab, "mud")
  tab.reload()
  tab.click("Take up the rope")
  expect tab.is_visible("Morning 1 of 12")
}

test "aimless clicking breaks nothing" {
  set_time_limit(120s)
  tab = start()
  pass_mornings(tab, 4)
  tab.run_random_steps(60)
}
