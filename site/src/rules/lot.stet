// Who's fed once the giving is done. It goes by the true need, whatever the ledger has shown.
import ./game { Game }
import ./giving { sacks_kept }
import ./harvest { sacks_grown, sacks_needed }
import ./land { Household }

// All but the last are fed.
pub type Lot = own_crop | gave_all | helped | short

pub fn lot(game: Game, household: Household) -> Lot {
  // Exactly enough is enough, and gifts count.
  claim (result == :short) == (sacks_kept(game, household) < sacks_needed(game, household))

  (kept, needed) = (sacks_kept(game, household), sacks_needed(game, household))
  if kept < needed { return :short }
  if has_had_help(game, household) { return :helped }
  if kept == needed and sacks_grown(game, household) > kept { :gave_all } else { :own_crop }
}

// A household can have had help and still be short.
pub fn has_had_help(game: Game, household: Household) -> Bool {
  sacks_kept(game, household) > sacks_grown(game, household)
}
