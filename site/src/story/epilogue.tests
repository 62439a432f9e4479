import ../rules/ending { ending }
import ../rules/game { Move, replay }
import ../rules/harvest { sacks_grown, sacks_needed }
import ../rules/move_helpers { line_a_day, stakes, waits }
import ../rules/village { Seed }

type Width = Int where 4 <= it <= 14

test "any stakes in any flood lead to a story" (
  seed: Seed,
  widths: [(Width, Width); 5],
  more: List<Move>,
) {
  knots = List.filled_by(5, index => {
    (widths[..index + 1].sum(width => Int(width.0)), widths[..index + 1].sum(width => Int(width.1)))
  })

  game = replay(seed, line_a_day(knots) + more + [:seal])
  expect not tale(game, ending(game.village, game.survey)).is_empty()
  expect not reckoning(game).ends_with("honest: .")
  expect Household.all.all(household => fate(game, household).ends_with("."))
}

test "each ending has its own title, and a tale that names the right household" {
  (outcome, heading, words) = each(
    (Ending.unsown, "The Year of Sedge", "ground that you had given to nobody"),
    (Ending.old_lines, "The Letter of the Mud", "Every stake stands within a knot"),
    (Ending.lie_rewarded(:senet), "A Lie Takes Root", "Senet invented a boundary"),
    (Ending.favorite(:nakht), "A Friend with a Rope", "Nakht came out with a good deal more"),
    (Ending.shared, "The Loss Divided", "spread across the village"),
    (Ending.liar_pays(:ipuy), "The Price of a Story", "Ipuy was the liar, and Ipuy paid"),
    (Ending.widow_pays, "Downhill, Like Water", "until it came to Merit"),
    (Ending.scapegoat(:userhat), "The Flood Moves Inland", "moved to Userhat's field"),
  )

  // Only the favorite's tale looks at the game, and here Nakht is five beds ahead.
  game = replay(1, line_a_day([(10, 9), (24, 22)]))
  expect title(outcome) == heading and tale(game, outcome).contains(words)
}

test "a gain of under five beds is counted, and isn't called a good deal" {
  (ditch, channel, words) = each(
    ((34, 35), (48, 47), "1 bed"),
    ((32, 34), (48, 47), "4 beds"),
    ((32, 34), (49, 47), "a good deal"),
  )

  game = replay(1, line_a_day([(7, 7), (16, 15), (24, 22), ditch, channel]))
  expect tale(game, ending(game.village, game.survey)).contains("Kawit came out with {words} more.")
}

test "a household with just the sacks that it needs is fed, and with one fewer isn't" {
  enough = replay(1, waits(5) + stakes(:hedge, 7, 6) + [:seal])
  expect (sacks_grown(enough, :ipuy), sacks_needed(enough, :ipuy)) == (45, 45)
  expect fate(enough, :ipuy).starts_with("fills his bin")
  short = replay(1, waits(4) + stakes(:hedge, 6, 6) + [:seal])
  expect sacks_grown(short, :ipuy) == 44 and fate(short, :ipuy).starts_with("sells the hives")
}
