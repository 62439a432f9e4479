// Which signs have been measured, and so which old lines are proved.
part of game

// Measuring a boundary takes in every sign that's showing on it at the time.
pub fn Game.is_measured(self, find: Find) -> Bool {
  @daybook.any(entry => {
    entry.morning >= find.morning
      and entry.event is :measured(boundary)
      and boundary.edge == find.specimen.edge
  })
}

// Two measured points fix a straight line.
pub fn Game.is_proved(self, boundary: Boundary) -> Bool {
  // The truth is given away only for a measuring that was made once both signs were up.
  claim if result {
    every due in @all_finds {
      due.specimen.edge != boundary.edge or any entry in @daybook {
        entry.event == :measured(boundary) and entry.morning >= due.morning
      }
    }
  }

  // An edge has only two specimens, so two different ones are all that there are.
  spec measured = @finds_on(boundary).filter(find => @is_measured(find))
  prove has_no_repeats(measured)
  prove every find in measured { find.specimen.edge == boundary.edge and @all_finds.has(find) }
  prove if measured.size == 2 {
    every due in @all_finds {
      due.specimen.edge != boundary.edge or due == measured[0] or due == measured[1]
    }
  }

  @finds_on(boundary).count(find => @is_measured(find)) == 2
}
