import test_tabs { BrowserTab, css, role }
import ../page_helpers {
  dig, hear, ledger, measure, pass_mornings, resume_after, rule, save_of, seal,
}
import ../rules/land { Boundary, Household }
import ../rules/move_helpers {
  every_stake, feeding_knots, four_a_morning, hearings, line_a_day, old_knots, ruling,
  stake_and_prove, stake_and_rule, waits,
}

with test_tabs

const no_moving = "No stake can be moved afterward."
const nobody_short = "Nobody looks likely to go short."
const cannot_tell = "You haven't heard enough to tell whether anyone will go short."
const left_out = "Left out, since you haven't heard what they need"

// Opens the question, expects just these sentences in it, and answers "Not yet".
fn expect_question(tab: BrowserTab, sentences: [Str], button: Str = "Seal the survey") {
  tab.click(button)
  expect tab.is_visible("Hand the survey to the scribe?")
  expect tab.texts(css("dialog p")) == [sentences.join(" ")]
  expect tab.texts(css("dialog button")) == ["Not yet", "Go to the harvest"]
  tab.click("Not yet")
}

test "the question names who'll be short, and asking it again and again changes nothing" {
  tab = resume_after(stake_and_prove(old_knots))
  tab.click(role(:tab, "Daybook"))
  (screen, saved) = (tab.screen(), save_of(tab))
  for _ in 0..5 {
    expect_question(tab, [no_moving, "Likely to go short: Merit by 19 sacks."])
    expect (tab.screen(), save_of(tab)) == (screen, saved)
  }

  expect tab.is_visible("Morning 9 of 12") and tab.is_visible("3 tasks left")
}

test "peace on the channel feeds Merit in the outlook, but not in the ledger" {
  tab = resume_after(stake_and_prove(old_knots))
  rule(tab, "old channel", "Merit")
  expect_question(tab, [no_moving, nobody_short, "Likely to be fed by neighbors: Merit."])
  expect tab.texts(css(".hungry")) == ["62 / 81"]
}

test "a wrong ruling on the channel feeds nobody" {
  tab = resume_after(stake_and_prove(old_knots))
  rule(tab, "old channel", "Kawit")
  expect_question(tab, [no_moving, "Likely to go short: Merit by 19 sacks."])
}

test "the outlook follows rulings and a dig, and the harvest bears it out" {
  set_time_limit(120s)
  tab = resume_after(stake_and_prove([(10, 9), (21, 20), (39, 40), (44, 45), (56, 54)]))
  expect_question(tab, [no_moving, "Likely to go short: Merit by 19 sacks, Userhat by 18 sacks."])
  rule(tab, "temple ditch", "Kawit")
  rule(tab, "old channel", "Merit")
  expect_question(tab, [
    no_moving,
    "Likely to go short: Userhat by 15 sacks.",
    "Likely to be fed by neighbors: Merit.",
  ])

  dig(tab, "old channel")
  expect ledger(tab, "Harvest")[..2] == ["58 / 81", "73 / 60"]
  expect_question(tab, [no_moving, "Likely to go short: Merit by 10 sacks, Userhat by 18 sacks."])
  seal(tab)
  expect tab.texts(css(".hungry")) == ["58 + 13 = 71 / 81", "39 / 57"]
}

test "all who are fed by neighbors are named, from Merit up" {
  moves = stake_and_prove([(10, 9), (21, 20), (32, 29), (47, 48), (56, 54)])
  tab = resume_after(moves + [ruling(:ditch), ruling(:channel)])
  expect_question(tab, [no_moving, nobody_short, "Likely to be fed by neighbors: Merit, Kawit."])
}

test "exactly enough isn't short, but one sack less is" {
  tab = resume_after(stake_and_prove([(10, 9), (17, 15), (23, 21), (36, 38), (48, 47)]))
  expect ledger(tab, "Harvest")[3..5] == ["47 / 48", "52 / 52"]
  expect_question(tab, [no_moving, "Likely to go short: Senet by 1 sack."])
}

test "at the season's end, a household with no plot is short of all that it needs" {
  tab = resume_after(stake_and_prove(old_knots[..4]))
  pass_mornings(tab, 3)
  sentences = [
    "With no plot, 2 households will harvest nothing.",
    "Likely to go short: Merit by 81 sacks, Kawit by 60 sacks.",
  ]
  expect_question(tab, sentences, button: "End the season")
}

test "with peace all the way, even a household with no plot can be fed" {
  rulings = Boundary.all.map(boundary => ruling(boundary))
  tab = resume_after(
    stake_and_prove(old_knots[..4]) + rulings[..3] + waits(1) + rulings[3..] + waits(2)
  )

  sentences = [
    "With no plot, 2 households will harvest nothing.",
    "Likely to go short: Kawit by 5 sacks.",
    "Likely to be fed by neighbors: Merit.",
  ]
  expect_question(tab, sentences, button: "End the season")
}

test "the outlook says whose word it takes, and gives away no true need" {
  tab = resume_after(stake_and_rule(old_knots, [:channel]))
  expect ledger(tab, "Harvest")[..2] == ["62 / says 91", "98 / says 96"]
  sentences = [
    no_moving,
    "Likely to go short: Merit by 27 sacks.",
    "Taken at their word on what they need: Merit, Kawit, Userhat, Senet, Nakht, Ipuy.",
  ]
  expect_question(tab, sentences)
}

test "the outlook says whom it can't judge" {
  tab = resume_after(line_a_day(old_knots) + hearings([:senet]))
  sentences = [
    no_moving,
    cannot_tell,
    "Taken at their word on what they need: Senet.",
    "Left out, since you haven't heard what they need: Merit, Kawit, Userhat, Nakht, Ipuy.",
  ]
  expect_question(tab, sentences)
}

test "with nobody heard, the outlook is the same for stakes that starve and stakes that feed" {
  starving_knots = [(5, 5), (10, 10), (15, 15), (20, 20), (25, 25)]
  (knots, hungry) = each((starving_knots, 5), (feeding_knots, 0))
  tab = resume_after(four_a_morning(every_stake(knots)))
  everyone = "Merit, Kawit, Userhat, Senet, Nakht, Ipuy"
  expect_question(tab, [no_moving, cannot_tell, "{left_out}: {everyone}."])
  seal(tab)
  expect tab.count(css(".hungry")) == hungry
}

test "once someone is named as short, the outlook no longer says that it can't tell" {
  tab = resume_after(four_a_morning(every_stake(old_knots) + hearings([:ipuy, :nakht])))
  expect_question(tab, [
    no_moving,
    cannot_tell,
    "Taken at their word on what they need: Nakht, Ipuy.",
    "{left_out}: Merit, Kawit, Userhat, Senet.",
  ])

  pass_mornings(tab, 1)
  hear(tab, "Merit")
  expect_question(tab, [
    no_moving,
    "Likely to go short: Merit by 29 sacks.",
    "Taken at their word on what they need: Merit, Nakht, Ipuy.",
    "{left_out}: Kawit, Userhat, Senet.",
  ])
}

test "the outlook reassures only once the last household can be judged" {
  tab = resume_after(four_a_morning(every_stake(feeding_knots)) + waits(6))
  expect tab.is_visible("Morning 9 of 12")
  for boundary in Boundary.all[..4] { measure(tab, boundary.title) }
  expect_question(tab, [no_moving, cannot_tell, "{left_out}: Merit, Kawit."])
  pass_mornings(tab, 1)
  measure(tab, "old channel")
  expect_question(tab, [no_moving, nobody_short])
}

test "the whole question can be read on a phone, with all six households named" {
  set_time_limit(120s)

  // This makes all five sentences: Ipuy feeds Nakht, Senet is unheard, and three have no plot.
  mixed = line_a_day([(20, 20), (25, 25), (35, 35)])
    + hearings([:ipuy, :nakht, :userhat])
    + [ruling(:hedge)]
    + waits(8)
  tab = resume_after(each(waits(11), four_a_morning(hearings(Household.all)) + waits(10), mixed))
  tab.set_reduced_motion(true)
  tab.resize(390, 844)
  tab.click("End the season")
  expect Household.all.all(who => tab.has_text(css("dialog"), who.title))
  frame = tab.bounding_box(css("dialog"))
  expect frame.x >= 0.0 and frame.x + frame.width <= 390.0
  expect frame.y >= 0.0 and frame.y + frame.height <= 844.0
  expect not tab.overflows_horizontally(css("dialog"))
  for box in tab.bounding_boxes(css("dialog *")) {
    expect frame.y <= box.y and box.y + box.height <= frame.y + frame.height
  }
}

test "the rules explain the outlook" {
  tab = resume_after([])
  tab.click("How to play")
  expect tab.has_text(css("dialog"), "who looks likely to go short after the gifts")
}
