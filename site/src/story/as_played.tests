// The story's words have to be true of the game as it was played.
import test_tabs { css, role }
import ../page_helpers { hear, pass_mornings, rule, seal, stake_lines, start, wade_out }
import ../rules/move_helpers { old_knots }

with test_tabs

test "the flax's plate doesn't say that nobody has sown, with six plots sown" {
  set_time_limit(120s)
  tab = start()
  stake_lines(tab, old_knots)
  pass_mornings(tab, 1)
  expect tab.is_visible("Morning 4 of 12") and tab.count(css(".crop")) == 6
  tab.click("Plate III: Stray flax")
  expect tab.has_text(css(".note"), "here is flax")
  expect not tab.has_text(css(".note"), "Nobody has sown")
}

test "Merit doesn't say that the tree can't be found, once it has been" {
  tab = start()
  wade_out(tab)
  hear(tab, "Merit")
  expect tab.has_text(css("blockquote"), "the tamarisk where he tied the boat")
  expect not tab.has_text(css("blockquote"), "cannot find")
  tab.click("Call it a lie")
  expect tab.has_text(css("blockquote"), "You too, then.")
  expect not tab.has_text(css("blockquote"), "gone and looked")
}

test "an ending doesn't say that the liar told you anything, if she never spoke" {
  set_time_limit(120s)
  tab = start()
  stake_lines(tab, [(10, 9), (21, 20), (32, 29), (41, 43), (58, 56)])
  seal(tab)
  expect tab.texts(css(".ending h2")) == ["A Lie Takes Root"]
  tale = tab.texts(css(".tale"))[0]
  expect tale.starts_with("Kawit") and not tale.contains("told you")
}

test "Kawit speaks kindly of Merit once they're at peace, and the daybook keeps what she said before" {
  set_time_limit(120s)
  tab = start()
  wade_out(tab)
  for name in ["Merit", "Kawit"] { hear(tab, name) }
  tab.click("Ask to give up 4 beds")
  expect tab.has_text(css(".visit"), "has not spoken")
  pass_mornings(tab, 1)
  rule(tab, "old channel", "Merit")
  tab.click(role(:tab, "Hear"))
  expect not tab.has_text(css(".visit"), "has not spoken")
  expect tab.has_text(css("blockquote"), "Come here, sister.")
  tab.click("Ask to give up 4 beds")
  expect tab.has_text(css("blockquote"), "I wish Merit well")
  tab.click(role(:tab, "Daybook"))
  expect tab.has_text(css(".daybook"), "That woman has had enough")
}
