// How each household looks likely to fare if the season ends now. Looking costs the player nothing,
// so this goes by the needs that the ledger shows, and never by one that it holds back.
import ./game { Game }
import ./giving { Gift, gifts_from, received }
import ./harvest { sacks }
import ./land { Household }
import ./need { shown_need }

pub type Prospect =
  | has_enough
  | fed_by_neighbors
  | short(sacks: Int)
  | short_by_unknown
  | cannot_tell

pub fn prospect(game: Game, household: Household) -> Prospect {
  // Only the unheard have an unknown need, and no gift can reach them, since their quarrels are
  // open.
  surplus = likely_surplus(game, household) else {
    return if game.survey.has_plot(household) { :cannot_tell } else { :short_by_unknown }
  }

  if surplus >= 0 { return :has_enough }
  lack = -surplus - received(likely_gifts(game), household)
  if lack > 0 { :short(lack) } else { :fed_by_neighbors }
}

fn likely_gifts(game: Game) -> List<Gift> {
  // A household whose need is unknown neither gives nor takes.
  gifts_from(game, Household.all.map(who => likely_surplus(game, who) else 0))
}

fn likely_surplus(game: Game, household: Household) -> Int? {
  grown = if game.survey.has_plot(household) { sacks(game, household) } else { 0 }
  match shown_need(game, household) {
    :unknown => none
    :own_word(needed) | :known(needed) => grown - needed
  }
}
