import ../rules/ending { ending }
import ../rules/game { Move, replay }
import ../rules/plays { line_a_day }
import ../rules/village { Seed }

type Width = Int where 4 <= it <= 14

test "any stakes in any flood lead to a story" (
  seed: Seed,
  widths: [(Width, Width); 5],
  more: List<Move>,
) {
  knots = List.filled_by(5, index => {
    (widths[..index + 1].sum(width => Int(width.0)), widths[..index + 1].sum(width => Int(width.1)))
  })

  game = replay(seed, line_a_day(knots) + more + [:seal])
  expect not tale(ending(game.village, game.survey)).is_empty()
  expect not reckoning(game).ends_with("honest: .")
  expect Household.all.all(household => fate(game, household).ends_with("."))
}
