// Rebuilding a game from its seed and its moves.
part of game

pub fn replay(seed: Seed, moves: [Move]) -> Game {
  claim identical(result, played(Game(seed), moves))
  claim result.seed == seed and result.village == Village(seed)

  // A save may have been forged, so this holds for any moves at all.
  claim never panics

  var game = Game(seed)
  spec start = game
  for index, move in moves {
    invariant identical(game, played(start, moves[..index]))

    game.play(move)
  }

  game
}

// The game as its player left it, having made each move once and in order.
spec fn played(start: Game, moves: [Move]) -> Game {
  latest = moves.last() else return start
  after_move(played(start, moves[..moves.size - 1]), latest)
}

// A spec function can't edit a game, so this does it for `played`.
fn after_move(game: Game, move: Move) -> Game {
  var next = game
  next.play(move)
  next
}
