// Which of the flood's signs are showing.
part of game

// The finds so far, in the order that they were made.
pub fn Game.finds(self) -> List<Find> {
  claim every find in result { is_on_old_line(find, @village) }

  // A sign shows exactly when its morning has come, and only once.
  claim every find in result { find.morning <= @morning }
  claim every due in @all_finds {
    @as_found(due).morning > @morning or result.has(@as_found(due))
  }

  claim every find in result {
    any due in @all_finds { find == @as_found(due) }
  }

  claim has_no_repeats(result)
  claim every index in 1..result.size { result[index - 1].morning <= result[index].morning }

  var found = List<Find>()
  for index, find in @all_finds {
    invariant every due in @all_finds[..index] {
      @as_found(due).morning > @morning or found.has(@as_found(due))
    }

    if @waded_on(find) is some(morning) {
      found.push(Find { ..find, morning })
    } else if find.morning <= @morning {
      found.push(find)
    }
  }

  found.sorted_by(find => find.morning)
}

// Wading out brings up the tamarisk at once, and no other sign. This is the morning of the wading,
// if that's how the sign was found.
fn Game.waded_on(self, find: Find) -> Morning? {
  if find.specimen != :tamarisk { return none }
  @daybook.first_where(entry => entry.event == :sounded_river)?.morning
}

// Any other sign came up by itself, at dawn.
pub fn Game.was_waded_to(self, find: Find) -> Bool { @waded_on(find) is not none }

pub fn Game.finds_on(self, boundary: Boundary) -> List<Find> {
  claim has_no_repeats(result)
  claim every find in result { find.specimen.edge == boundary.edge and @all_finds.has(find) }

  @finds().filter(find => find.specimen.edge == boundary.edge)
}

pub fn Game.knows_of_loss(self) -> Bool { @finds().any(find => find.specimen.edge == bank_edge) }

// The rest is only for the claims.

// One of the season's finds, dated by the sounding if that's what brought it up.
pub spec fn Game.as_found(self, due: Find) -> Find {
  if due.specimen != :tamarisk { return due }
  sounding = @daybook.first_where(entry => entry.event == :sounded_river) else return due
  Find { ..due, morning: sounding.morning }
}

// The same from the player's side. The mud is never blank, gives nothing away early, and has
// said all that it knows by the ninth morning.
pub proof fn signs_keep_their_time(game: Game, specimen: Specimen) {
  spec is_showing = game.finds().any(find => find.specimen == specimen)
  spec is_sounded = specimen == :tamarisk and game.has_happened(:sounded_river)
  claim not game.finds().is_empty()
  claim if game.morning < specimen.earliest and not is_sounded { not is_showing }
  claim if game.morning > specimen.earliest or game.morning >= 9 or is_sounded { is_showing }

  due = game.all_finds.first_where(find => find.specimen == specimen) else return
  prove if game.morning > specimen.earliest or is_sounded {
    game.as_found(due).morning <= game.morning
  }
}
