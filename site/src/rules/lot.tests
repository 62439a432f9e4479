import ./game { replay }
import ./land { Boundary }
import ./move_helpers { old_knots, stake_and_rule, waits }

fn lots(game: Game) -> List<Lot> { Household.all.map(who => lot(game, who)) }

test "a giver with sacks left over has its own crop, and a taker is fed by exactly enough" {
  game = replay(1, stake_and_rule(old_knots, [:channel]) + [:seal])
  expect lots(game)[4..] == [:own_crop, :helped]
}

test "a household can give all that it can spare, and one that's helped can still be short" {
  game = replay(1, stake_and_rule(old_knots[..4], Boundary.all) + waits(12))
  expect lots(game) == [:gave_all, :gave_all, :gave_all, :gave_all, :short, :helped]
  expect has_had_help(game, :kawit)
}
