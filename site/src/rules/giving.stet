// After the harvest, spare sacks go to the hungry, across the boundaries that are at peace.
import ./game { Game }
import ./harvest { sacks_grown, sacks_needed }
import ./land { Boundary, Household }

pub data Gift { giver: Household, taker: Household, sacks: Int }

// Every gift, in the order that they're made.
pub fn gifts(game: Game) -> List<Gift> {
  claim game.is_over or result.is_empty()

  // No sack crosses a boundary that isn't at peace.
  claim every gift in result { is_peace_between(game, gift.giver, gift.taker) }

  // Sacks go only from those who grew more than they need to those who grew less.
  claim every gift in result {
    gift.sacks > 0
      and sacks_grown(game, gift.giver) > sacks_needed(game, gift.giver)
      and sacks_grown(game, gift.taker) < sacks_needed(game, gift.taker)
  }

  claim Household.all.sum(who => net_gain(result, who)) == 0
  claim every who: Household {
    is_toward_zero(surplus(game, who), surplus(game, who) + net_gain(result, who))
  }

  claim every taker: Household {
    every giver: Household {
      if game.is_over and is_peace_between(game, giver, taker) {
        surplus(game, taker) + net_gain(result, taker) >= 0
          or surplus(game, giver) + net_gain(result, giver) <= 0
      }
    }
  }

  if not game.is_over { return [] }
  gifts_from(game, Household.all.map(who => surplus(game, who)))
}

// The gifts that these surpluses would make, as the quarrels stand now.
pub fn gifts_from(game: Game, surpluses: [Int]) -> List<Gift> {
  proved require surpluses.size == 6

  share_out(surpluses, Boundary.all.map(boundary => game.standing(boundary) == :at_peace))
}

fn surplus(game: Game, household: Household) -> Int {
  sacks_grown(game, household) - sacks_needed(game, household)
}

// The sacks that a household has once the giving is done.
pub fn sacks_kept(game: Game, household: Household) -> Int {
  claim result == sacks_grown(game, household) + net_gain(gifts(game), household)

  sacks_grown(game, household) + received(gifts(game), household)
}

pub proof fn no_sack_is_made_or_lost(game: Game) {
  spec grown = sacks_grown(game, :ipuy)
    + sacks_grown(game, :nakht)
    + sacks_grown(game, :senet)
    + sacks_grown(game, :userhat)
    + sacks_grown(game, :kawit)
    + sacks_grown(game, :merit)
  spec kept = sacks_kept(game, :ipuy)
    + sacks_kept(game, :nakht)
    + sacks_kept(game, :senet)
    + sacks_kept(game, :userhat)
    + sacks_kept(game, :kawit)
    + sacks_kept(game, :merit)
  claim kept == grown
}

pub proof fn giving_does_no_harm(game: Game, who: Household, other: Household) {
  // No giver is left short, nobody who's short loses a sack, and nobody takes more than they lack.
  spec (grown, needed, kept) =
    (sacks_grown(game, who), sacks_needed(game, who), sacks_kept(game, who))
  claim min(grown, needed) <= kept <= max(grown, needed)

  // Nobody goes hungry within reach of a spare sack.
  claim if game.is_over and kept < needed and is_peace_between(game, other, who) {
    sacks_kept(game, other) <= sacks_needed(game, other)
  }
}

// What these gifts bring a household. It's negative for a giver.
pub fn received(given: [Gift], household: Household) -> Int {
  claim result == net_gain(given, household)

  given.sum(gift => {
    if gift.taker == household {
      gift.sacks
    } else if gift.giver == household {
      -gift.sacks
    } else {
      0
    }
  })
}

// Both lists run from the desert to the river. A household that's short has a negative surplus.
fn share_out(surpluses: [Int], is_at_peace: [Bool]) -> List<Gift> {
  proved require surpluses.size == 6 and is_at_peace.size == 5
  claim every gift in result { is_allowed(gift, surpluses, is_at_peace) }
  claim Household.all.sum(who => net_gain(result, who)) == 0
  claim every who: Household {
    is_toward_zero(surpluses[who.inland_edge], surpluses[who.inland_edge] + net_gain(result, who))
  }

  claim every taker: Household {
    every giver: Household {
      surpluses[taker.inland_edge] + net_gain(result, taker) >= 0
        or surpluses[giver.inland_edge] + net_gain(result, giver) <= 0
        or not can_reach(is_at_peace, giver, taker)
    }
  }

  var spare: List<Int> = copy surpluses
  var given = List<Gift>()
  for served, taker in Household.all.reversed() {
    invariant is_balanced(surpluses, given, spare)
    invariant are_served_beyond(5 - served, spare, is_at_peace)

    givers = nearest_first(taker)
    for asked, giver in givers {
      invariant is_balanced(surpluses, given, spare)
      invariant every gift in given { is_allowed(gift, surpluses, is_at_peace) }
      invariant every earlier in givers[..asked] {
        not can_help(spare, is_at_peace, earlier, taker)
      }

      amount = min(spare[giver.inland_edge], -spare[taker.inland_edge])
      if amount > 0 and can_reach(is_at_peace, giver, taker) {
        spare[giver.inland_edge] -= amount
        spare[taker.inland_edge] += amount
        given.push(Gift { giver, taker, sacks: amount })
      }
    }
  }

  given
}

// The sort is stable, so of two equally near, the one toward the desert comes first.
fn nearest_first(taker: Household) -> List<Household> {
  claim every who: Household { result.has(who) }

  Household.all.sorted_by(giver => (giver.inland_edge - taker.inland_edge).abs())
}

fn can_reach(is_at_peace: [Bool], one: Household, other: Household) -> Bool {
  (near, far) = (min(one.inland_edge, other.inland_edge), max(one.inland_edge, other.inland_edge))
  not is_at_peace[near..far].has(false)
}

// The rest is only for the claims.

// Every boundary that has one of them on each side is at peace.
pub spec fn is_peace_between(game: Game, one: Household, other: Household) -> Bool {
  every boundary: Boundary {
    (one.river_edge <= boundary.edge) == (other.river_edge <= boundary.edge)
      or game.standing(boundary) == :at_peace
  }
}

// What `received` works out, in numbers that can't overflow.
pub spec fn net_gain(given: [Gift], who: Household) -> Int {
  given.sum(gift => if gift.taker == who {
    gift.sacks
  } else if gift.giver == who {
    -gift.sacks
  } else {
    0
  })
}

spec fn is_allowed(gift: Gift, surpluses: [Int], is_at_peace: [Bool]) -> Bool {
  gift.sacks > 0
    and surpluses[gift.taker.inland_edge] < 0 < surpluses[gift.giver.inland_edge]
    and can_reach(is_at_peace, gift.giver, gift.taker)
}

spec fn is_toward_zero(start: Int, now: Int) -> Bool { min(start, 0) <= now <= max(start, 0) }

// What's spare now is what was spare at first, changed by just these gifts.
spec fn is_balanced(surpluses: [Int], given: [Gift], spare: [Int]) -> Bool {
  spare.size == 6
    and Household.all.sum(who => spare[who.inland_edge] - surpluses[who.inland_edge]) == 0
    and every who: Household {
      spare[who.inland_edge] == surpluses[who.inland_edge] + net_gain(given, who)
        and is_toward_zero(surpluses[who.inland_edge], spare[who.inland_edge])
    }
}

spec fn can_help(spare: [Int], is_at_peace: [Bool], giver: Household, taker: Household) -> Bool {
  spare[taker.inland_edge] < 0 < spare[giver.inland_edge] and can_reach(is_at_peace, giver, taker)
}

// Nobody can do any more for the fields between this one and the river.
spec fn are_served_beyond(field: Int, spare: [Int], is_at_peace: [Bool]) -> Bool {
  every taker: Household {
    every giver: Household {
      taker.inland_edge <= field or not can_help(spare, is_at_peace, giver, taker)
    }
  }
}
