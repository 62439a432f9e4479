// What a move does.
part of game

// Makes the move, unless it's refused.
pub fn Game.play(edit self, move: Move) {
  // Nothing that the player does changes the truth, or what the mud will show.
  claim @seed == old @seed
  claim identical(@village, old @village) and identical(@all_finds, old @all_finds)
  claim if old @is_over or old @refusal(move) is not none { identical(self, old self) }

  // A task costs one of the morning's four, and only waiting turns the calendar.
  claim if old @refusal(move) is none {
    (@morning, @tasks_left, @is_over) == match move {
      :work(_) => (old @morning, old @tasks_left - 1, false)
      :wait if old @morning < 12 => (old @morning + 1, 4, false)
      :wait | :seal => (old @morning, old @tasks_left, true)
    }
  }

  // The daybook decides what's revealed, so it has just the soundings and measurings that are made.
  spec is_made = old @refusal(move) is none
  claim @has_happened(:sounded_river)
    == (old @has_happened(:sounded_river) or (is_made and move == :work(:sound_river)))
  claim every boundary: Boundary {
    @has_happened(:measured(boundary))
      == (old @has_happened(:measured(boundary)) or (is_made and move == :work(:measure(boundary))))
  }

  // The liar confesses when challenged.
  claim if is_made and move == :work(:challenge(@village.liar())) {
    @has_happened(:confessed(@village.liar()))
  }

  // A dig turns up its own boundary's object, and nothing else turns up any.
  claim every boundary: Boundary {
    @has_dug(boundary) == (old @has_dug(boundary) or (is_made and move == :work(:dig(boundary))))
  }

  // A right ruling makes peace, a wrong one embitters, and nothing else changes a quarrel.
  claim every boundary: Boundary {
    @standing(boundary)
      == if is_made and move is :work(:rule(ruled, against)) and ruled == boundary {
        if against == true_story(@seed, boundary).at_fault {
          Standing.at_peace
        } else {
          Standing.embittered
        }
      } else {
        old @standing(boundary)
      }
  }

  // A sign that has shown stays, in the same place and with the same date.
  claim every find in old @finds() { @finds().has(find) }

  // A stake is where it was last driven, and nothing else ever moves one.
  claim every boundary: Boundary {
    every dike: Dike {
      if old @refusal(move) is none
          and move is :work(:stake(driven, side, knot))
          and (driven, side) == (boundary, dike) {
        @survey.stake(boundary, dike) == knot
      } else {
        @survey.stake(boundary, dike) == old @survey.stake(boundary, dike)
      }
    }
  }

  if @refusal(move) is not none { return }
  match move {
    :work(task) => {
      @daybook.push(Entry { morning: @morning, event: @outcome(task) })
      if task is :stake(boundary, dike, knot) { @survey.drive(boundary, dike, knot) }
      @tasks_left -= 1
    }
    :wait if @morning < last_morning => {
      @morning += 1
      @tasks_left = tasks_a_morning
      @daybook.push(Entry { morning: @morning, event: :dawned })
    }
    :wait | :seal => @is_over = true
  }
}

fn Game.outcome(self, task: Task) -> Event {
  match task {
    :hear(household) => :heard(household)
    :challenge(household) if household == @village.liar() => :confessed(household)
    :challenge(household) => :insulted(household)
    :ask_to_share(household) if will_share(self, household) => :agreed(household)
    :ask_to_share(household) => :declined(household)
    :measure(boundary) => :measured(boundary)
    :sound_river => :sounded_river
    :stake(boundary, dike, knot) =>
      :staked(boundary, dike, knot, @survey.stake(boundary, dike) is not none)
    :dig(boundary) => :dug(true_story(@seed, boundary))
    :rule(boundary, against) => :ruled(Ruling { story: true_story(@seed, boundary), against })
  }
}
