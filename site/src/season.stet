// The game that's being played. Only its seed and its moves are saved, and the rest is replayed,
// so no saved text can put the game in a state that the rules don't allow.
import json { Json }
import storage
import ./rules/game { Game, Move, replay }
import ./rules/village { Seed }

data Saved { seed: Seed = 1, moves: List<Move> = [], has_begun: Bool = false }
Saved is Json

live saved = storage.slot("season", Saved {})

pub live has_begun = @saved.value.has_begun
pub live seed = @saved.value.seed
pub live now = replay(@seed, @saved.value.moves)

// Another tab may have saved since the player looked. So these two take the game that the player
// saw. If the saved one is different, they only catch up with it, and `begin` returns false.
pub fn begin(seen: Game, chosen: Seed) -> Bool {
  @saved.change(it => {
    if not it.holds(seen) { return false }
    it = Saved { seed: chosen, has_begun: true }
    true
  })
}

pub fn play(seen: Game, move: Move) {
  if seen.refusal(move) is not none { return }
  @saved.change(it => if it.holds(seen) { it.moves.push(move) })
}

fn Saved.holds(self, game: Game) -> Bool { replay(@seed, @moves) == game }
