import test_tabs { BrowserTab, css, open_tab, role }
import ./page_helpers {
  buttons, hear, is_in_dialog_frame, ledger, pass_mornings, resume_after, seal, stake, stake_lines,
  start, take_up_quarrel,
}
import ./rules/land { Boundary }
import ./rules/move_helpers {
  every_dig, four_a_morning, measurings, old_knots, stake_and_rule, waits,
}

with test_tabs

fn expect_whole_ledger(tab: BrowserTab) {
  for (width, height) in [(1100, 720), (1366, 768), (1440, 900), (1280, 720)] {
    tab.resize(width, height)
    top = tab.bounding_box(css("body")).y
    rows = tab.bounding_boxes(css(".ledger tbody tr, .total"))
    expect rows.size == 7 and rows.all(row => row.y + row.height - top <= F64(height))
    expect tab.bounding_boxes(css(".desk > :not(.ledger)")).all(box => not box.overlaps(rows[0]))
  }

  // At this last size, no button has had to be scrolled away to make room.
  ledger_top = tab.bounding_box(css(".ledger")).y
  controls = tab.bounding_boxes(css(".desk > :not(.ledger) button"))
  expect not controls.is_empty() and controls.all(button => button.y + button.height <= ledger_top)
}

test "on a laptop, the whole ledger shows beside every screen of the game" {
  set_time_limit(300s)
  tab = open_tab("/")
  tab.set_reduced_motion(true)
  expect_whole_ledger(tab)
  tab.click("Take up the rope")
  expect_whole_ledger(tab)
  hear(tab, "Merit")
  stake_lines(tab, old_knots, a_morning: 1)

  // The desk is at its fullest on morning 8, with the news of the river and the offer to seal.
  pass_mornings(tab, 2)
  for work in ["Hear", "Measure", "Stake", "Quarrels", "Daybook"] {
    tab.click(role(:tab, work))
    expect_whole_ledger(tab)
  }

  seal(tab)
  expect_whole_ledger(tab)
  tab.click("Nebet's daybook")
  expect_whole_ledger(tab)
  daybook = tab.bounding_box(css(".daybook"))
  expect daybook.y + 100.0 < tab.bounding_box(css(".ledger")).y
  expect not daybook.overlaps(tab.bounding_box("Nebet's daybook"))
}

test "the whole ledger shows beside a quarrel with a warning and speeches, and an ending with gifts" {
  set_time_limit(300s)
  proofs = four_a_morning(measurings(Boundary.all))
  tab = resume_after(stake_and_rule(old_knots, Boundary.all) + waits(2) + proofs)
  tab.set_reduced_motion(true)
  for boundary in Boundary.all {
    take_up_quarrel(tab, boundary.title)
    expect tab.count(css(".digging strong, .answers blockquote")) == 3
    expect_whole_ledger(tab)
  }

  seal(tab)
  expect_whole_ledger(tab)
}

fn expect_to_fit_across(tab: BrowserTab) {
  for width in [360, 820, 1100] {
    tab.resize(width, 800)
    expect not tab.overflows_horizontally(css("html"))
    expect tab.bounding_box(css(".ledger table")).width <= tab.bounding_box(css(".desk")).width
  }
}

test "the page and its ledger fit a phone, a tablet and a laptop" {
  set_time_limit(120s)
  tab = start()
  hear(tab, "Kawit")
  stake(tab, "thorn hedge", 9, 9)
  pass_mornings(tab, 1)
  stake(tab, "temple ditch", 30, 30)
  expect ledger(tab, "Harvest")[1] == "≈130 / says 96"
  expect_to_fit_across(tab)
}

test "a ledger with gifts in three figures fits a phone, a tablet and a laptop" {
  set_time_limit(120s)
  tab = resume_after(stake_and_rule([(35, 35), (40, 40), (45, 45)], Boundary.all) + waits(12))
  expect ledger(tab, "Harvest")[5] == "280 − 219 = 61 / 45"
  expect_to_fit_across(tab)
}

test "on a phone, the newest plate is on the first screen, just below the map" {
  set_time_limit(120s)
  tab = resume_after(every_dig())
  tab.set_reduced_motion(true)
  tab.resize(390, 844)
  top = tab.bounding_box(css("body")).y
  (map, plate) = (tab.bounding_box(css("#map")), tab.bounding_box("Plate XVI: Healer's flask"))
  expect 0.0 < plate.y - (map.y + map.height) < 90.0
  expect plate.y + plate.height - top <= 844.0 and plate.x + plate.width <= 390.0
  expect not tab.overflows_horizontally(css("html"))
}

test "every dialog opens at its top in any window, and the keyboard reaches its way out" {
  set_time_limit(300s)
  (width, height) = each((320, 480), (844, 390), (568, 260))
  tab = resume_after(every_dig() + waits(1))
  tab.set_reduced_motion(true)
  tab.resize(width, height)
  plates = buttons(tab).filter(label => label.starts_with("Plate "))
  expect plates.size == 16
  var dialogs: List<(Text, Str)> = [
    ("How to play", "Back to the mud"),
    ("New flood", "Stay here"),
    ("End the season", "Not yet"),
  ]

  dialogs += plates.map(plate => (plate, "Put it back"))
  for (opener, closer) in dialogs {
    tab.press_in(opener, "enter")

    // A dialog has 24 pixels of padding inside a border of 1.
    gap = tab.bounding_box(css("dialog > :first-child")).y - tab.bounding_box(css("dialog")).y
    expect (opener, gap.round()) == (opener, 25.0)
    if width == 844 and plates.has(opener) { expect is_in_dialog_frame(tab, css(".plate hgroup")) }
    if not tab.is_focused(closer) { tab.press("tab") }
    expect tab.is_focused(closer) and is_in_dialog_frame(tab, closer)
    tab.press("enter")
    expect tab.count(css("dialog")) == 0
  }
}
