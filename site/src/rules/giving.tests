// In flood 1 the true needs, from Ipuy to Merit, are 45, 52, 48, 57, 60 and 81.
import ./ending { ending }
import ./game { replay }
import ./move_helpers { old_knots, stake_and_rule, waits }

// The first three lines are the old ones.
fn sealed(
  ditch: (Int, Int),
  channel: (Int, Int),
  rightly: [Boundary],
  wrongly: [Boundary] = [],
) -> Game {
  replay(1, stake_and_rule(old_knots[..3] + [ditch, channel], rightly, wrongly: wrongly) + [:seal])
}

fn grown(game: Game) -> List<Int> { Household.all.map(who => sacks_grown(game, who)) }

fn kept(game: Game) -> List<Int> { Household.all.map(who => sacks_kept(game, who)) }

fn told(game: Game) -> List<Text> {
  gifts(game).map(gift => "{gift.giver.title} gives {gift.taker.title} {gift.sacks}")
}

test "a neighbor who's at peace makes up what's lacking, and the ending is the same" {
  game = sealed((42, 43), (56, 54), [:channel])
  expect grown(game) == [76, 88, 79, 95, 98, 62]
  expect told(game) == ["Kawit gives Merit 19"] and kept(game) == [76, 88, 79, 95, 79, 81]
  expect ending(game.village, game.survey) == :old_lines
}

test "nothing is given until the season is over" {
  game = replay(1, stake_and_rule(old_knots, [:channel]))
  expect told(game) == [] and kept(game) == [76, 88, 79, 95, 98, 62]
}

test "no sack crosses an embittered boundary" {
  game = sealed((42, 43), (56, 54), [:hedge, :path, :flax, :ditch], wrongly: [:channel])
  expect told(game) == [] and kept(game) == [76, 88, 79, 95, 98, 62]
}

test "sacks cross a hungry neighbor's field, but not an open quarrel" {
  game = sealed((47, 48), (56, 54), [:ditch, :channel])
  expect grown(game)[3..] == [134, 58, 62] and kept(game)[3..] == [113, 60, 81]
  expect told(game) == ["Userhat gives Merit 19", "Userhat gives Kawit 2"]
  expect told(sealed((47, 48), (56, 54), [:channel])) == []
}

test "of two who are equally near, the one toward the desert gives first" {
  game = sealed((37, 34), (48, 47), Boundary.all)
  expect sacks_grown(game, :userhat) == 39
  expect told(game) == ["Senet gives Userhat 18"] and sacks_kept(game, :senet) == 61
}

test "the household nearest the river is helped first" {
  knots = [(10, 9), (21, 20), (39, 40), (44, 45), (56, 54)]
  game = replay(1, stake_and_rule(knots, [:ditch, :channel]) + [:seal])
  expect grown(game)[3..] == [39, 82, 62] and kept(game)[3..] == [42, 60, 81]
  expect told(game) == ["Kawit gives Merit 19", "Kawit gives Userhat 3"]
}

test "households with no plot are helped, until nothing is spare" {
  game = replay(1, stake_and_rule(old_knots[..4], Boundary.all) + waits(12))
  expect grown(game)[4..] == [0, 0] and kept(game) == [45, 52, 48, 57, 55, 81]
  expect told(game) == [
    "Userhat gives Merit 38", "Senet gives Merit 31", "Nakht gives Merit 12",
    "Nakht gives Kawit 24", "Ipuy gives Kawit 31",
  ]
  expect ending(game.village, game.survey) == :unsown
}

type Surplus = Int where -12 <= it <= 12

// Walks outward from a field, as far as there's peace, to the first that has a sack to spare.
fn find_a_sack(bins: [Int], is_at_peace: [Bool], field: Int) -> Int? {
  var inland = field, riverward = field
  for _ in 0..5 {
    if inland > 0 and is_at_peace[inland - 1] { inland -= 1 }
    if bins[inland] > 0 { return inland }
    if riverward < 5 and is_at_peace[riverward] { riverward += 1 }
    if bins[riverward] > 0 { return riverward }
  }

  none
}

test "giving agrees with carrying one sack at a time, however the quarrels stand" (
  drawn: [Surplus; 6],
) {
  surpluses = drawn.map(surplus => Int(surplus))
  for pattern in 0..32 {
    is_at_peace = List.filled_by(5, bit => (pattern >> bit) % 2 == 1)
    var bins = copy surpluses, carried = Map<(Household, Household), Int>()
    for field in [5, 4, 3, 2, 1, 0] {
      while bins[field] < 0 {
        source = find_a_sack(bins, is_at_peace, field) else break
        bins[source] -= 1
        bins[field] += 1
        carried.get_or_insert((Household.all[source], Household.all[field]), 0) += 1
      }
    }

    expect share_out(surpluses, is_at_peace)
      == carried.map((pair, count) => Gift { giver: pair.0, taker: pair.1, sacks: count })
  }
}
