import ../rules/game { Move, replay }
import ../rules/move_helpers { waits }

fn daybook(moves: [Move]) -> List<Text> {
  game = replay(1, moves)
  game.daybook.map(entry => remark(game, entry))
}

test "the loss is told once, whether it's sounded for or waited for" {
  moves = each(waits(11), waits(2) + [:work(:sound_river)] + waits(9))
  expect daybook(moves).count(text => text.contains("The river has taken 18 beds")) == 1
}

test "one sign gives a distance, and two give the line" {
  measure = Move.work(:measure(:hedge))
  remarks = daybook([measure] + waits(3) + [measure])
  expect remarks[1].starts_with("Nile acacia: 9.9 knots from the desert.")
  expect remarks[5].contains("The thorn hedge ran from knot 10 to knot 9.")
}

test "later moves never rewrite an entry" (earlier: List<Move>, later: List<Move>) {
  written = daybook(earlier)
  expect daybook(earlier + later + waits(11))[..written.size] == written
}
