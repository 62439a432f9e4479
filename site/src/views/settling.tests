import test_tabs { css, role }
import ../page_helpers {
  dig, hear, ledger, measure, pass_mornings, rule, stake, start, take_up_quarrel,
}

with test_tabs

// In flood 1, Nakht is in the wrong about his proposal.
test "a right ruling makes peace and a wrong one embitters, once both have been heard" {
  set_time_limit(120s)
  (against, trusts, standing, reason, words) = each(
    ("Nakht", "65 40", "at peace", "You made them own up -15", "That was writing?"),
    ("Senet", "30 65", "embittered", "You wrongly ruled against them -25", "not get another"),
  )

  tab = start()
  hear(tab, "Nakht")
  take_up_quarrel(tab, "cattle path")
  expect tab.texts(css(".quarrel header > *")) == ["Nakht's proposal", "open"]
  expect tab.is_disabled("Rule against Nakht") and tab.is_disabled("Rule against Senet")
  expect tab.is_visible("Hear Senet before you rule.")
  hear(tab, "Senet")
  expect ledger(tab, "Trust")[3..5] == ["55", "55"]

  rule(tab, "cattle path", against)
  expect ledger(tab, "Trust")[3..5].join(" ") == trusts and tab.is_visible("1 task left")
  expect tab.texts(css(".quarrels small")) == ["open", standing, "open", "open", "open"]
  expect tab.count(css(".rulings button")) == 0
  answers = tab.texts(css(".answers blockquote"))
  expect answers.size == 2 and answers[0].starts_with(against) and answers[0].contains(words)

  tab.reload()
  tab.click(role(:tab, "Daybook"))
  expect answers.all(answer => tab.texts(css(".daybook p")).has(answer))
  expect tab.has_text(css(".daybook"), "You ruled against {against} over Nakht's proposal.")
  tab.click(role(:tab, "Hear"))
  tab.click("Visit {against}")
  tab.click(css(".visit header button"))
  expect tab.texts(css(".reasons li"))[2..] == [reason]
}

test "a dig needs a proved line, and the page warns that it means sowing again" {
  set_time_limit(120s)
  tab = start()
  stake(tab, "thorn hedge", 10, 9)
  measure(tab, "thorn hedge")
  take_up_quarrel(tab, "thorn hedge")
  expect tab.is_disabled("Dig along the thorn hedge")
  pass_mornings(tab, 3)
  measure(tab, "thorn hedge")
  take_up_quarrel(tab, "thorn hedge")
  headings = ["Damp", "Harvest", "Trust"]
  expect headings.map(heading => ledger(tab, heading)[5]) == ["100%", "76 / 45", "65"]
  expect tab.is_visible("Digging means sowing again on Ipuy's plot (from 100% to 97% damp).")

  dig(tab, "thorn hedge")
  expect headings.map(heading => ledger(tab, heading)[5]) == ["97%", "73 / 45", "65"]
  expect tab.is_visible("2 tasks left") and not tab.is_visible("Dig along the thorn hedge")
  tab.click(role(:tab, "Daybook"))
  expect tab.has_text(css(".daybook"), "You dug along the thorn hedge.")

  measure(tab, "cattle path")
  take_up_quarrel(tab, "cattle path")
  expect tab.is_visible("Nothing is sown beside this line, so a dig spoils nothing.")
}

test "the warning names both plots, even one that was sown this morning" {
  set_time_limit(120s)
  tab = start()
  stake(tab, "thorn hedge", 10, 9)
  pass_mornings(tab, 4)
  stake(tab, "cattle path", 21, 20)
  measure(tab, "thorn hedge")
  take_up_quarrel(tab, "thorn hedge")
  expect tab.is_visible(
    "Digging means sowing again on Ipuy's plot (from 100% to 92% damp) and Nakht's plot (still"
      + " 96% damp)."
  )
}

test "a double click digs, and doesn't go on to rule" {
  set_time_limit(120s)
  tab = start()
  for name in ["Ipuy", "Nakht"] { hear(tab, name) }
  pass_mornings(tab, 3)
  measure(tab, "thorn hedge")
  take_up_quarrel(tab, "thorn hedge")
  tab.double_click("Dig along the thorn hedge")
  expect tab.is_visible("2 tasks left") and tab.texts(css(".quarrel header span")) == ["open"]
}

test "the rules explain the quarrels" {
  tab = start()
  tab.click("How to play")
  expect tab.texts(css(".help p b"))[4..] == ["Quarrels", "Dig", "Rule", "Gifts", "Before sealing"]
}
