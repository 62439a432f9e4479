// The game that's being played. Only its seed and its moves are saved, and the rest is replayed,
// so no saved text can put the game in a state that the rules don't allow.
import json { Json }
import storage
import ./rules/game { Move, replay }
import ./rules/village { Seed }

data Saved { seed: Seed = 1, moves: List<Move> = [], has_begun: Bool = false }
Saved is Json

live saved = storage.slot("season", Saved {})

pub live has_begun = @saved.value.has_begun
pub live seed = @saved.value.seed
pub live now = replay(@seed, @saved.value.moves)

pub fn begin(chosen: Seed) { @saved.set(Saved { seed: chosen, has_begun: true }) }

pub fn play(move: Move) {
  if @now.refusal(move) is none { @saved.change(it => it.moves.push(move)) }
}
