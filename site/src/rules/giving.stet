// After the harvest, spare sacks go to the hungry, across the boundaries that are at peace.
import ./game { Game }
import ./harvest { sacks, sacks_needed }
import ./land { Boundary, Household }

pub data Gift { giver: Household, taker: Household, sacks: Int }

// Every gift, in the order that they're made.
pub fn gifts(game: Game) -> List<Gift> {
  if not game.is_over { return [] }
  surpluses = Household.all.map(who => sacks(game, who) - sacks_needed(game, who))
  share_out(surpluses, Boundary.all.map(boundary => game.standing(boundary) == :at_peace))
}

// The sacks that a household has once the giving is done.
pub fn sacks_kept(game: Game, household: Household) -> Int {
  sacks(game, household) + received(gifts(game), household)
}

// What these gifts bring a household. It's negative for a giver.
fn received(given: [Gift], household: Household) -> Int {
  given.sum(gift => {
    if gift.taker == household {
      gift.sacks
    } else if gift.giver == household {
      -gift.sacks
    } else {
      0
    }
  })
}

// Both lists run from the desert to the river. A household that's short has a negative surplus.
fn share_out(surpluses: [Int], is_at_peace: [Bool]) -> List<Gift> {
  var spare: List<Int> = copy surpluses
  var given = List<Gift>()
  for taker in reverse Household.all {
    for giver in nearest_first(taker) {
      amount = min(spare[giver.inland_edge], -spare[taker.inland_edge])
      if amount > 0 and can_reach(is_at_peace, giver, taker) {
        spare[giver.inland_edge] -= amount
        spare[taker.inland_edge] += amount
        given.push(Gift { giver, taker, sacks: amount })
      }
    }
  }

  given
}

// The sort is stable, so of two equally near, the one toward the desert comes first.
fn nearest_first(taker: Household) -> List<Household> {
  Household.all.sorted_by(giver => (giver.inland_edge - taker.inland_edge).abs())
}

fn can_reach(is_at_peace: [Bool], one: Household, other: Household) -> Bool {
  (near, far) = (min(one.inland_edge, other.inland_edge), max(one.inland_edge, other.inland_edge))
  not is_at_peace[near..far].has(false)
}
