// How each household looks likely to fare if the season ends now. Looking costs the player nothing,
// so this goes by the needs that the ledger shows, and never by one that it holds back.
import ./game { Game }
import ./giving { Gift, gifts, gifts_from, is_peace_between, net_gain, received, sacks_kept }
import ./harvest { sacks_grown, sacks_needed }
import ./land { Household }
import ./need { has_taught_alike, is_played_alike, needs_keep_secrets, shown_need }

pub type Prospect =
  | has_enough
  | fed_by_neighbors
  | short(sacks: Int)
  | short_by_unknown
  | cannot_tell

pub fn prospect(game: Game, household: Household) -> Prospect {
  spec grown = sacks_grown(game, household)
  spec kept = grown + net_gain(likely_gifts(game), household)
  claim match shown_need(game, household) {
    :unknown if game.survey.has_plot(household) => result == :cannot_tell
    :unknown => result == :short_by_unknown
    :own_word(needed) | :known(needed) => match result {
      :has_enough => grown >= needed and kept >= needed
      :fed_by_neighbors => grown < needed <= kept
      :short(lack) => lack > 0 and lack == needed - kept
      :short_by_unknown | :cannot_tell => false
    }
  }

  // Only the unheard have an unknown need, and no gift can reach them, since their quarrels are
  // open.
  surplus = likely_surplus(game, household) else {
    return if game.survey.has_plot(household) { :cannot_tell } else { :short_by_unknown }
  }

  if surplus >= 0 { return :has_enough }
  lack = -surplus - received(likely_gifts(game), household)
  if lack > 0 { :short(lack) } else { :fed_by_neighbors }
}

fn likely_gifts(game: Game) -> List<Gift> {
  // The outlook never counts on a sack crossing a boundary that isn't at peace.
  claim every gift in result { is_peace_between(game, gift.giver, gift.taker) }

  // A household whose need is unknown neither gives nor takes.
  gifts_from(game, Household.all.map(who => likely_surplus(game, who) else 0))
}

fn likely_surplus(game: Game, household: Household) -> Int? {
  match shown_need(game, household) {
    :unknown => none
    :own_word(needed) | :known(needed) => sacks_grown(game, household) - needed
  }
}

// Once every need is known, the outlook is what sealing the survey will bring.
pub proof fn outlook_comes_true(game: Game, who: Household) {
  require every household: Household { shown_need(game, household) is :known(_) }

  spec sealed = after_sealing(game)
  spec lack = sacks_needed(sealed, who) - sacks_kept(sealed, who)
  claim match prospect(game, who) {
    :has_enough => lack <= 0 and sacks_grown(sealed, who) >= sacks_needed(sealed, who)
    :fed_by_neighbors => lack <= 0 and sacks_grown(sealed, who) < sacks_needed(sealed, who)
    :short(feared) => lack == feared
    :short_by_unknown | :cannot_tell => false
  }

  prove sealed.is_over and identical(sealed.daybook, game.daybook)
  prove identical(sealed.survey, game.survey) and sealed.morning == game.morning
  prove every household: Household {
    sacks_needed(sealed, household) == sacks_needed(game, household)
  }

  prove every household: Household {
    likely_surplus(game, household)
      == sacks_grown(sealed, household) - sacks_needed(sealed, household)
  }

  prove likely_gifts(game) == gifts(sealed)
}

// A proof can't edit a game, so this does it for `outlook_comes_true`.
fn after_sealing(game: Game) -> Game {
  var sealed = game
  sealed.play(:seal)
  sealed
}

// The outlook can't tell two floods apart until the player can, however their secrets differ.
pub proof fn outlook_keeps_secrets(one: Game, other: Game, who: Household) {
  require not one.is_over and not other.is_over
  require is_played_alike(one, other) and has_taught_alike(one, other)
  claim prospect(one, who) == prospect(other, who)

  prove every household: Household {
    shown_need(one, household) == shown_need(other, household)
  } by {
    needs_keep_secrets(one, other, household)
  }

  // With the same harvests too, the same sacks would change hands.
  prove every household: Household { sacks_grown(one, household) == sacks_grown(other, household) }
  prove likely_gifts(one) == likely_gifts(other)
}
