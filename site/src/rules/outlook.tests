// In flood 1 the true needs, from Ipuy to Merit, are 45, 52, 48, 57, 60 and 81.
import ../story/outlook as words
import ./game { Move, replay }
import ./giving { sacks_kept }
import ./harvest { sacks_forecast, sacks_needed }
import ./land { Boundary }
import ./move_helpers {
  four_a_morning, hearings, line_a_day, measurings, old_knots, ruling, stake_and_hear,
  stake_and_prove, stake_and_rule, stakes, story_of,
}
import ./village { Seed, Village }

fn prospects(moves: [Move]) -> List<Prospect> {
  game = replay(1, moves)
  Household.all.map(who => prospect(game, who))
}

test "only a right ruling brings a neighbor's spare sacks within reach" {
  moves = stake_and_prove(old_knots)
  expect prospects(moves)[4..] == [:has_enough, :short(19)]
  expect prospects(moves + [ruling(:channel)])[4..] == [:has_enough, :fed_by_neighbors]
  expect prospects(moves + [ruling(:channel, is_right: false)])[4..] == [:has_enough, :short(19)]
  expect prospects(moves + [ruling(:ditch)])[4..] == [:has_enough, :short(19)]
}

test "a household with no plot grows nothing, whatever the ledger forecasts" {
  moves = stake_and_prove(old_knots[..4])
  expect sacks_forecast(replay(1, moves), :kawit) > 60
  expect prospects(moves)[3..] == [:has_enough, :short(60), :short(81)]
}

test "a household's own word stands in for its need, as a taker and as a giver" {
  // Merit grows 62 and says 91. Kawit grows 98 and says 96, though she could spare 38.
  expect prospects(stake_and_hear(old_knots))[4..] == [:has_enough, :short(29)]
  expect prospects(stake_and_rule(old_knots, [:channel]))[4..] == [:has_enough, :short(27)]
}

test "an unknown need is never guessed, but no plot is sure to mean going short" {
  expect prospects(line_a_day(old_knots)) == List.filled(6, Prospect.cannot_tell)
  expect prospects(line_a_day(old_knots[..4]))[3..]
    == [:cannot_tell, :short_by_unknown, :short_by_unknown]
}

type Slip = Int where -7 <= it <= 7
type Verdict = right | wrong | unspoken

// What's done about one boundary. Either stake may be refused.
data Plan { slips: (Slip, Slip)?, verdict: Verdict, is_dug: Bool }

fn season_of(seed: Seed, plans: [Plan], heard: [Household], measured: [Boundary]) -> Game {
  var early = hearings(heard), late = measurings(measured)
  for index, boundary in Boundary.all {
    (plan, truth) = (plans[index], Village(seed).old_lines[boundary.edge])
    if plan.slips is some((north, south)) {
      early += stakes(boundary, truth.north + north, truth.south + south)
    }

    at_fault = story_of(seed, boundary).at_fault
    if plan.verdict == :right { early.push(:work(:rule(boundary, at_fault))) }
    if plan.verdict == :wrong { early.push(:work(:rule(boundary, at_fault.other()))) }
    if plan.is_dug { late.push(:work(:dig(boundary))) }
  }

  var game = replay(seed, four_a_morning(early))
  while game.morning < 9 { game.play(:wait) }
  for move in four_a_morning(late) { game.play(move) }
  game
}

fn outcome(game: Game, who: Household) -> Prospect {
  var sealed = game
  sealed.play(:seal)
  (kept, needed) = (sacks_kept(sealed, who), sacks_needed(sealed, who))
  if kept < needed { return :short(needed - kept) }
  if sacks_grown(sealed, who) < needed { :fed_by_neighbors } else { :has_enough }
}

test "with every need known, the outlook is the harvest" (seed: Seed, plans: [Plan; 5]) {
  game = season_of(seed, plans, Household.all, Boundary.all)
  for who in Household.all { expect prospect(game, who) == outcome(game, who) }
}

// People only ever overstate their needs, so taking their word can't hide any hunger.
test "however little is known, nobody fares worse than the outlook said" (
  seed: Seed,
  plans: [Plan; 5],
  unheard: [Household; 2],
  measured: [Boundary; 3],
) {
  game = season_of(seed, plans, Household.all.filter(who => not unheard.has(who)), measured)
  for who in Household.all {
    fared = outcome(game, who)
    match prospect(game, who) {
      :has_enough => expect fared == :has_enough
      :fed_by_neighbors => expect fared is not :short(_)
      :short(feared) => if fared is :short(lack) { expect lack <= feared }
      :short_by_unknown => expect fared == :short(sacks_needed(game, who))
      :cannot_tell => expect not game.has_heard(who)
    }
  }
}

// Few seasons feed everyone, so these begin from one that does, and leave some of its work undone.
test "if the outlook says that nobody looks short, sealing leaves nobody short" (
  seed: Seed,
  unheard: Household?,
  unmeasured: [Boundary?; 2],
  unsettled: Boundary?,
) {
  plans = Boundary.all.map(line => Plan {
    slips: (0, 0),
    verdict: if line == unsettled { :unspoken } else { :right },
    is_dug: false,
  })

  heard = Household.all.filter(who => who != unheard)
  game = season_of(seed, plans, heard, Boundary.all.filter(line => not unmeasured.has(line)))
  if words.outlook(game).has("Nobody looks likely to go short.") {
    expect Household.all.filter(who => outcome(game, who) is :short(_)) == []
  }
}
