import test_tabs { css }
import ../page_helpers {
  ledger, pass_mornings, resume_after, rule, seal, stake, stake_lines, start, start_flood,
}
import ../rules/land { Boundary, Household }
import ../rules/move_helpers {
  every_stake, feeding_knots, four_a_morning, hearings, measurings, old_knots, stake_and_hear,
  stake_and_rule, waits,
}

with test_tabs

test "restoring the old lines leaves Merit with the whole loss" {
  set_time_limit(120s)
  tab = start()
  stake_lines(tab, old_knots, a_morning: 1)
  seal(tab)
  expect tab.is_visible("The Letter of the Mud")
  expect tab.is_visible(
    "The river took 18 beds. The liar was Kawit. Beds lost by the honest: Merit 18."
  )
  expect ledger(tab, "Beds") == ["16", "25", "24", "20", "22", "19"]
  expect ledger(tab, "Had") == ["34", "25", "24", "20", "22", "19"]
  expect ledger(tab, "Harvest")
    == ["61 / 81", "96 / 60", "93 / 57", "78 / 48", "87 / 52", "76 / 45"]
  expect tab.texts(css(".ending li"))[..2] == [
    "Merit sells the ferry, and goes gleaning in the next village. She is always very polite"
      + " to you.",
    "Kawit clears her debt, and the beer improves. Your jug is mostly Nile.",
  ]
  expect tab.count(css(".old-line")) == 5 and tab.count(css(".ripe")) == 6
}

test "other stakes make another ending" {
  set_time_limit(120s)
  tab = start()
  stake_lines(tab, feeding_knots, a_morning: 1)
  seal(tab)
  expect tab.is_visible("The Loss Divided") and tab.count(css(".hungry")) == 0
  expect tab.texts(css(".total")) == ["126 staked + 0 unclaimed = 126 beds of land"]
}

test "a liar who gains across an honest line is a favorite, and no lie takes root" {
  set_time_limit(120s)
  tab = start()
  stake_lines(tab, [(10, 9), (21, 20), (32, 29), (39, 40), (56, 54)], a_morning: 1)
  seal(tab)
  expect tab.texts(css(".ending h2")) == ["A Friend with a Rope"]
  expect tab.has_text(css(".ending"), "Kawit came out with a good deal more.")
}

test "a liar who's four beds ahead is named, and the loss isn't called divided" {
  set_time_limit(120s)
  (flood, knots, heading, liar) = each(
    (1, [(7, 7), (16, 15), (24, 22), (32, 34), (48, 47)], "A Friend with a Rope", "Kawit"),
    (8, [(13, 12), (20, 22), (27, 27), (39, 40), (49, 49)], "A Lie Takes Root", "Ipuy"),
  )

  tab = start_flood(flood)
  stake_lines(tab, knots, a_morning: 1)
  seal(tab)
  expect tab.texts(css(".ending h2")) == [heading]
  tale = tab.texts(css(".tale"))[0]
  expect tale.contains(liar) and not tale.contains("a good deal more")
}

test "the last morning warns of unstaked fields, which then grow nothing" {
  set_time_limit(120s)
  tab = start()
  stake(tab, "thorn hedge", 13, 10)
  pass_mornings(tab, 11)
  tab.click("End the season")
  expect tab.texts(css("dialog p")) == [
    "With no plot, 5 households will harvest nothing. Likely to go short: Merit by an unknown"
      + " amount, Kawit by an unknown amount, Userhat by an unknown amount, Senet by an unknown"
      + " amount, Nakht by an unknown amount. Left out, since you haven't heard what they need: Ipuy.",
  ]
  tab.click("Not yet")
  expect tab.is_visible("Morning 12 of 12")
  seal(tab, button: "End the season")
  expect tab.is_visible("The Year of Sedge")
  expect ledger(tab, "Harvest") == ["0 / 81", "0 / 60", "0 / 57", "0 / 48", "0 / 52", "92 / 45"]
  expect tab.is_visible("One household asks for you next flood. It is a beginning.")
}

test "peace on the channel feeds Merit, though no forecast said so" {
  set_time_limit(120s)
  tab = resume_after(stake_and_hear(old_knots) + waits(1))
  rule(tab, "old channel", "Merit")
  expect ledger(tab, "Harvest")[..2] == ["62 / says 91", "98 / says 96"]
  seal(tab)
  expect tab.is_visible("The Letter of the Mud") and tab.is_visible("Kawit gave Merit 19 sacks.")
  expect tab.texts(css(".ledger h2 small")) == ["sacks grown + got − given / needed"]
  expect ledger(tab, "Harvest")
    == ["62 + 19 = 81 / 81", "98 − 19 = 79 / 60", "95 / 57", "79 / 48", "88 / 52", "76 / 45"]
  expect tab.count(css(".hungry")) == 0
  expect tab.texts(css(".ending li"))[0]
    .starts_with("Merit is fed from another's bin, and keeps the ferry")
  expect tab.texts(css(".tale"))[0]
    .contains("left with Merit, though she had help with it. The mud")
}

test "a wrong ruling on the channel leaves Merit short, whatever peace there is inland" {
  tab = resume_after(stake_and_rule(old_knots, Boundary.all[..4], wrongly: [:channel]) + [:seal])
  expect tab.texts(css(".hungry")) == ["62 / 81"] and tab.count(css(".gifts, .gift")) == 0
  expect tab.texts(css(".ending li"))[0].starts_with("Merit sells the ferry")
  expect tab.texts(css(".tale"))[0].contains("left with Merit. The mud")
}

test "the ending lists every gift, and whoever gets too little is still short" {
  tab = resume_after(stake_and_rule(old_knots[..4], Boundary.all) + waits(12))
  expect tab.is_visible("The Year of Sedge")
  expect tab.is_visible(
    "Userhat gave Merit 38 sacks. Senet gave Merit 31 sacks. Nakht gave Merit 12 sacks. Nakht gave"
      + " Kawit 24 sacks. Ipuy gave Kawit 31 sacks."
  )
  expect ledger(tab, "Harvest") == [
    "0 + 81 = 81 / 81", "0 + 55 = 55 / 60", "95 − 38 = 57 / 57", "79 − 31 = 48 / 48",
    "88 − 36 = 52 / 52", "76 − 31 = 45 / 45",
  ]
  expect tab.texts(css(".hungry")) == ["0 + 55 = 55 / 60"]
  fates = tab.texts(css(".ending li"))
  expect fates[1].starts_with("Kawit borrows again")
    and fates[3].contains("the second loom can wait")
}

test "the ending tells how each quarrel stands" {
  tab = resume_after(stake_and_rule(old_knots, [:hedge, :channel], wrongly: [:path]) + [:seal])
  expect tab.texts(css(".aftermath b")).map(heading => heading.lower_ascii()) == [
    "the night the ferryman went out: at peace.",
    "the ditch opened at night: open.",
    "the unpaid shroud: open.",
    "nakht's proposal: embittered.",
    "the eaten hedge: at peace.",
  ]
  for words in ["Ipuy has apologized to the ox", "Senet did answer", "a third cold"] {
    expect tab.has_text(css(".aftermath"), words)
  }
}

test "cutting the liar to the bone leaves her short, and wins nobody over" {
  tab = resume_after(four_a_morning(every_stake(old_knots[..4] + [(47, 48)])))
  seal(tab)
  expect tab.texts(css(".ending h2")) == ["The Price of a Story"]
  expect tab.texts(css(".reckoning"))
    == ["The river took 18 beds. The liar was Kawit. Beds lost by the honest: Merit 3."]
  expect tab.texts(css(".tale"))[1]
    == "Nobody asks for you next flood. I hear that the Delta has interesting frogs."
  expect tab.texts(css(".hungry")) == ["39 / 60"] and ledger(tab, "Harvest")[1] == "39 / 60"
}

test "moving the loss inland makes a scapegoat of Userhat, who alone goes short" {
  tab = resume_after(four_a_morning(every_stake(old_knots[..3] + [(37, 34), (49, 46)])))
  seal(tab)
  expect tab.texts(css(".ending h2")) == ["The Flood Moves Inland"]
  expect tab.has_text(css(".reckoning"), "Beds lost by the honest: Userhat 14, Merit 3.")
  expect tab.texts(css(".hungry")) == ["39 / 57"] and ledger(tab, "Harvest")[2] == "39 / 57"
}

test "lines that are nearly the old ones let the loss roll down to Merit" {
  tab = resume_after(four_a_morning(every_stake([(12, 9)] + old_knots[1..])))
  seal(tab)
  expect tab.texts(css(".ending h2")) == ["Downhill, Like Water"]
  expect tab.has_text(css(".reckoning"), "Beds lost by the honest: Nakht 2, Merit 18.")
}

test "a divided loss wins over everyone who was heard and had their lines proved" {
  set_time_limit(120s)
  (heard, merits_trust, words) = each(
    (6, "60", "All six households ask for you next flood. I shall bring more ink."),
    (5, "50", "5 of the six households ask for you next flood. The toad abstains."),
  )

  early = four_a_morning(every_stake(feeding_knots) + hearings(Household.all[..heard]))
  tab = resume_after(early + waits(5) + four_a_morning(measurings(Boundary.all)))
  expect tab.is_visible("Morning 10 of 12")
  seal(tab)
  expect tab.texts(css(".ending h2")) == ["The Loss Divided"]
  expect ledger(tab, "Trust") == [merits_trust, "60", "70", "65", "65", "60"]
  expect tab.texts(css(".tale"))[1] == words
}

test "Nakht rehearses a second proposal only if the ruling on his first hasn't embittered him" {
  set_time_limit(120s)
  (against, words) = each(
    ("Senet", "Nakht keeps all four oxen, and talks mostly to them."),
    ("Nakht", "Nakht keeps all four oxen, and is rehearsing a second proposal."),
  )

  tab = resume_after(four_a_morning(every_stake(old_knots) + hearings([:nakht, :senet])) + waits(1))
  rule(tab, "cattle path", against)
  seal(tab)
  expect tab.texts(css(".ending li"))[4].starts_with(words)
}

test "a Nakht who's been helped is relieved, though his proposal is embittered" {
  set_time_limit(120s)
  work = every_stake([(15, 14)] + old_knots[1..]) + hearings([:ipuy, :nakht, :senet])
  tab = resume_after(four_a_morning(work))
  rule(tab, "thorn hedge", "Ipuy")
  rule(tab, "cattle path", "Senet")
  seal(tab)
  expect tab.texts(css(".gifts")) == ["Ipuy gave Nakht 4 sacks."]
  expect tab.texts(css(".aftermath b"))[3] == "Nakht's proposal: embittered."
  expect tab.texts(css(".ending li"))[4]
    .starts_with("Nakht is relieved by a column of sacks, and keeps all four oxen.")
}
