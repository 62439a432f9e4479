// Which moves can't be made, and why.
part of game

pub type Refusal =
  | season_over
  | too_hot
  | already_done
  | not_heard
  | side_unheard
  | loss_unknown
  | nothing_to_measure
  | not_proved
  | too_close(Edge)

// Why the move can't be made now, or none if it can.
pub fn Game.refusal(self, move: Move) -> Refusal? {
  // A new stake is accepted exactly when there's a task to spend, and room for it.
  claim if move is :work(:stake(boundary, dike, knot)) {
    is_new = @survey.stake(boundary, dike) != knot
    (result is none)
      == (not @is_over and @tasks_left > 0 and is_new and @survey.has_room(boundary, dike, knot))
  }

  // Anyone who hasn't been heard can be, while there's a task to spend.
  claim if move is :work(:hear(who)) {
    (result is none) == (not @is_over and @tasks_left > 0 and not @has_happened(:heard(who)))
  }

  // A line can be dug once, when it's been proved.
  claim if move is :work(:dig(boundary)) {
    (result is none)
      == (not @is_over and @tasks_left > 0 and @is_proved(boundary) and not @has_dug(boundary))
  }

  // A quarrel can be ruled on once, and against either neighbor alike, when both have been heard.
  claim if move is :work(:rule(boundary, _)) {
    are_heard = @has_happened(:heard(boundary.inland)) and @has_happened(:heard(boundary.riverward))
    (result is none)
      == (not @is_over and @tasks_left > 0 and are_heard and @standing(boundary) == :open)
  }

  claim if move is :wait | :seal { (result is none) == not @is_over }

  if @is_over { return :season_over }
  :work(task) = move else return none
  if @objection(task) is some(refusal) { return refusal }
  if @tasks_left == 0 { :too_hot } else { none }
}

fn Game.objection(self, task: Task) -> Refusal? {
  match task {
    :hear(household) if @has_heard(household) => :already_done
    :challenge(household) if not @has_heard(household) => :not_heard
    :challenge(household) if @has_challenged(household) => :already_done
    :ask_to_share(_) if not @knows_of_loss() => :loss_unknown
    :ask_to_share(household) if not @has_heard(household) => :not_heard
    :ask_to_share(household) if @has_agreed(household) => :already_done
    :measure(boundary) if @finds_on(boundary).all(find => @is_measured(find)) => :nothing_to_measure
    :sound_river if @knows_of_loss() => :already_done
    :stake(boundary, dike, knot) if @survey.stake(boundary, dike) == knot => :already_done
    :stake(boundary, dike, knot) => :too_close(try @survey.obstacle(boundary, dike, knot))
    :dig(boundary) if not @is_proved(boundary) => :not_proved
    :dig(boundary) if @has_dug(boundary) => :already_done
    :rule(boundary, _) if not boundary.neighbors().all(who => @has_heard(who)) => :side_unheard
    :rule(boundary, _) if @standing(boundary) != :open => :already_done
    else => none
  }
}
