// What the player may be told of the sacks that a household needs.
import ./game { Game }
import ./harvest { sacks, sacks_needed }
import ./land { Boundary, Household, bank_edge }

pub type Need = unknown | own_word(Int) | known(Int)

pub fn shown_need(game: Game, household: Household) -> Need {
  :known(sacks_needed(game, household))
}

// Whether the ledger marks a harvest as short. Who's fed goes by the true need instead.
pub fn looks_short(game: Game, household: Household) -> Bool {
  match shown_need(game, household) {
    :unknown => false
    :own_word(needed) | :known(needed) => sacks(game, household) < needed
  }
}

// The needs can't tell two floods apart until the player can, however their secrets differ.
pub proof fn needs_keep_secrets(one: Game, other: Game, who: Household) {
  require not one.is_over and not other.is_over
  require is_played_alike(one, other) and has_taught_alike(one, other)
  claim shown_need(one, who) == shown_need(other, who)
  claim looks_short(one, who) == looks_short(other, who)
}

spec fn is_played_alike(one: Game, other: Game) -> Bool {
  one.morning == other.morning
    and identical(one.daybook, other.daybook)
    and identical(one.survey, other.survey)
    and one.knows_of_loss() == other.knows_of_loss()
    and every boundary: Boundary { one.is_proved(boundary) == other.is_proved(boundary) }
}

// The two agree on each memory that's been heard, each old line that's been proved or confessed,
// and the old bank if it's been found.
spec fn has_taught_alike(one: Game, other: Game) -> Bool {
  (here, there) = (one.village, other.village)
  (every who: Household {
    if one.has_happened(:heard(who)) {
      here.memory(who, who.inland_edge) == there.memory(who, who.inland_edge)
        and here.memory(who, who.river_edge) == there.memory(who, who.river_edge)
    }
  })
    and (every boundary: Boundary {
      if one.is_proved(boundary) or one.has_happened(:confessed(boundary.inland)) {
        here.old_lines[boundary.edge] == there.old_lines[boundary.edge]
      }
    })
    and (not one.knows_of_loss() or here.old_lines[bank_edge] == there.old_lines[bank_edge])
}
