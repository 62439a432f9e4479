// What the player may be told of the sacks that a household needs.
import ./belief { believed_beds, expected_beds }
import ./game { Game }
import ./giving { gifts, net_gain, sacks_kept }
import ./harvest { sacks_eaten, sacks_forecast, sacks_grown, sacks_needed }
import ./land { Boundary, Household, bank_edge }

pub type Need = unknown | own_word(Int) | known(Int)

pub fn shown_need(game: Game, household: Household) -> Need {
  spec is_known = game.is_over
    or ((household != :merit or game.knows_of_loss()) and every boundary: Boundary {
      game.is_proved(boundary) or (household != boundary.inland and household != boundary.riverward)
    })

  spec given_up = if game.has_agreed(household) { game.village.share_of_loss(household) } else { 0 }
  claim match result {
    :known(needed) => is_known and needed == game.village.old_beds(household) * 24 / 10
    :own_word(needed) => not is_known
      and game.has_heard(household)
      and needed == (expected_beds(game, household) + given_up) * 24 / 10
    :unknown => not is_known and not game.has_heard(household)
  }

  if game.is_over or is_field_proved(game, household) {
    return :known(sacks_needed(game, household))
  }

  if not game.has_heard(household) { return :unknown }
  :own_word(sacks_eaten(believed_beds(game, household)))
}

fn is_field_proved(game: Game, household: Household) -> Bool {
  household.boundaries().all(boundary => game.is_proved(boundary))
    and (household.river_edge != bank_edge or game.knows_of_loss())
}

// The harvest that the ledger sets against a need.
pub fn sacks_shown(game: Game, household: Household) -> Int {
  // It's a guess only for a household that has no plot yet, and gifts count only once they're made.
  claim if game.is_over or game.survey.has_plot(household) {
    result == sacks_grown(game, household) + net_gain(gifts(game), household)
  }

  if game.is_over { sacks_kept(game, household) } else { sacks_forecast(game, household) }
}

// Whether the ledger marks a harvest as short. Who's fed goes by the true need instead.
pub fn looks_short(game: Game, household: Household) -> Bool {
  match shown_need(game, household) {
    :unknown => false
    :own_word(needed) | :known(needed) => sacks_shown(game, household) < needed
  }
}

// The needs can't tell two floods apart until the player can, however their secrets differ.
pub proof fn needs_keep_secrets(one: Game, other: Game, who: Household) {
  require not one.is_over and not other.is_over
  require is_played_alike(one, other) and has_taught_alike(one, other)
  claim shown_need(one, who) == shown_need(other, who)
  claim looks_short(one, who) == looks_short(other, who)
}

pub spec fn is_played_alike(one: Game, other: Game) -> Bool {
  one.morning == other.morning
    and identical(one.daybook, other.daybook)
    and identical(one.survey, other.survey)
    and one.knows_of_loss() == other.knows_of_loss()
    and every boundary: Boundary { one.is_proved(boundary) == other.is_proved(boundary) }
}

// The two agree on each memory that's been heard, each old line that's been proved or confessed,
// and the old bank if it's been found.
pub spec fn has_taught_alike(one: Game, other: Game) -> Bool {
  (here, there) = (one.village, other.village)
  (every who: Household {
    if one.has_happened(:heard(who)) {
      here.memory(who, who.inland_edge) == there.memory(who, who.inland_edge)
        and here.memory(who, who.river_edge) == there.memory(who, who.river_edge)
    }
  })
    and (every boundary: Boundary {
      if one.is_proved(boundary) or one.has_happened(:confessed(boundary.inland)) {
        here.old_lines[boundary.edge] == there.old_lines[boundary.edge]
      }
    })
    and (not one.knows_of_loss() or here.old_lines[bank_edge] == there.old_lines[bank_edge])
}
