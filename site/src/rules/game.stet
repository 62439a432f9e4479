// A season in progress: twelve mornings, with four tasks in each.
import random
import ./finds { Find, Specimen, has_no_repeats, is_on_old_line, is_whole_season, season }
import ./land { Boundary, Dike, Edge, Household, Side, bank_edge }
import ./quarrel { Standing, Story, standing_after }
import ./survey { Survey }
import ./trust { will_share }
import ./village { Seed, Village }

pub const last_morning = 12
pub const tasks_a_morning = 4

pub type Morning = Int where 1 <= it <= last_morning

pub type Task =
  | hear(Household)
  | challenge(Household)
  | ask_to_share(Household)
  | measure(Boundary)
  | sound_river
  | stake(boundary: Boundary, dike: Dike, knot: Int)
  | dig(Boundary)
  | rule(boundary: Boundary, against: Side)

pub type Move = work(Task) | wait | seal

// What came of a move.
pub type Event =
  | dawned
  | heard(Household)
  | confessed(Household)
  | insulted(Household)
  | agreed(Household)
  | declined(Household)
  | measured(Boundary)
  | sounded_river
  | staked(boundary: Boundary, dike: Dike, knot: Int, was_moved: Bool)
  | dug(Story)
  | ruled(story: Story, against: Side)

pub data Entry { morning: Morning, event: Event }

pub type Refusal =
  | season_over
  | too_hot
  | already_done
  | not_heard
  | side_unheard
  | loss_unknown
  | nothing_to_measure
  | not_proved
  | too_close(Edge)

pub type Game {
  pub readonly seed: Seed,
  pub readonly village: Village,
  pub readonly survey: Survey,
  pub readonly morning: Morning = 1,
  pub readonly tasks_left: Int = tasks_a_morning,
  pub readonly is_over: Bool = false,
  pub readonly daybook: List<Entry> = [Entry { morning: 1, event: :dawned }],
  all_finds: List<Find>,
}
  claim 0 <= @tasks_left <= tasks_a_morning
  // The truth is the seed's, however the game was come by.
  claim identical(@village, Village(@seed)) and identical(@all_finds, season(@seed, @village))
  claim @survey.bank() == @village.bank
  claim every find in @all_finds { is_on_old_line(find, @village) }
  claim is_whole_season(@all_finds)
  claim every entry in @daybook { entry.morning <= @morning }
  // Only the liar ever confesses, and only the honest are insulted.
  claim every entry in @daybook {
    match entry.event {
      :confessed(who) => who == @village.liar()
      :insulted(who) => who != @village.liar()
      else => true
    }
  }
  // The daybook tells only true stories.
  claim every entry in @daybook {
    if entry.event is :dug(story) | :ruled(story, _) { story == true_story(@seed, story.boundary) }
  }

// This is private, so the rest of the program can learn who's in the wrong only from the daybook.
fn true_story(seed: Seed, boundary: Boundary) -> Story {
  claim result.boundary == boundary

  // Streams 0 and 1 grow the village and its signs, and each quarrel has one of its own.
  var rng = random.stream(seed, 1 + boundary.edge)
  Story.all[2 * Int(boundary) + rng.below(2)]
}

pub fn Game.new(seed: Seed) -> Game {
  claim result.seed == seed and result.village == Village(seed)
  claim result.morning == 1 and result.tasks_left == 4 and not result.is_over
  claim every boundary: Boundary {
    every dike: Dike { result.survey.stake(boundary, dike) is none }
  }

  claim every boundary: Boundary {
    result.standing(boundary) == :open and not result.has_dug(boundary)
  }

  village = Village(seed)
  Game { seed, survey: Survey(village.bank), all_finds: season(seed, village), village }
}

// Why the move can't be made now, or none if it can.
pub fn Game.refusal(self, move: Move) -> Refusal? {
  // A new stake is accepted exactly when there's a task to spend, and room for it.
  claim if move is :work(:stake(boundary, dike, knot)) {
    is_new = @survey.stake(boundary, dike) != knot
    (result is none)
      == (not @is_over and @tasks_left > 0 and is_new and @survey.has_room(boundary, dike, knot))
  }

  // Anyone who hasn't been heard can be, while there's a task to spend.
  claim if move is :work(:hear(who)) {
    (result is none) == (not @is_over and @tasks_left > 0 and not @has_happened(:heard(who)))
  }

  // A line can be dug once, when it's been proved.
  claim if move is :work(:dig(boundary)) {
    (result is none)
      == (not @is_over and @tasks_left > 0 and @is_proved(boundary) and not @has_dug(boundary))
  }

  // A quarrel can be ruled on once, and against either neighbor alike, when both have been heard.
  claim if move is :work(:rule(boundary, _)) {
    are_heard = @has_happened(:heard(boundary.inland)) and @has_happened(:heard(boundary.riverward))
    (result is none)
      == (not @is_over and @tasks_left > 0 and are_heard and @standing(boundary) == :open)
  }

  claim if move is :wait | :seal { (result is none) == not @is_over }

  if @is_over { return :season_over }
  :work(task) = move else return none
  if @objection(task) is some(refusal) { return refusal }
  if @tasks_left == 0 { :too_hot } else { none }
}

fn Game.objection(self, task: Task) -> Refusal? {
  match task {
    :hear(household) if @has_heard(household) => :already_done
    :challenge(household) if not @has_heard(household) => :not_heard
    :challenge(household) if @has_challenged(household) => :already_done
    :ask_to_share(_) if not @knows_of_loss() => :loss_unknown
    :ask_to_share(household) if not @has_heard(household) => :not_heard
    :ask_to_share(household) if @has_agreed(household) => :already_done
    :measure(boundary) if @finds_on(boundary).all(find => @is_measured(find)) => :nothing_to_measure
    :sound_river if @knows_of_loss() => :already_done
    :stake(boundary, dike, knot) if @survey.stake(boundary, dike) == knot => :already_done
    :stake(boundary, dike, knot) => :too_close(try @survey.obstacle(boundary, dike, knot))
    :dig(boundary) if not @is_proved(boundary) => :not_proved
    :dig(boundary) if @has_dug(boundary) => :already_done
    :rule(boundary, _) if not boundary.neighbors().all(who => @has_heard(who)) => :side_unheard
    :rule(boundary, _) if @standing(boundary) != :open => :already_done
    else => none
  }
}

// Makes the move, unless it's refused.
pub fn Game.play(edit self, move: Move) {
  // Nothing that the player does changes the truth, or what the mud will show.
  claim @seed == old @seed
  claim identical(@village, old @village) and identical(@all_finds, old @all_finds)
  claim if old @is_over or old @refusal(move) is not none { identical(self, old self) }

  // A task costs one of the morning's four, and only waiting turns the calendar.
  claim if old @refusal(move) is none {
    (@morning, @tasks_left, @is_over) == match move {
      :work(_) => (old @morning, old @tasks_left - 1, false)
      :wait if old @morning < 12 => (old @morning + 1, 4, false)
      :wait | :seal => (old @morning, old @tasks_left, true)
    }
  }

  // The daybook decides what's revealed, so it has just the soundings and measurings that are made.
  spec is_made = old @refusal(move) is none
  claim @has_happened(:sounded_river)
    == (old @has_happened(:sounded_river) or (is_made and move == :work(:sound_river)))
  claim every boundary: Boundary {
    @has_happened(:measured(boundary))
      == (old @has_happened(:measured(boundary)) or (is_made and move == :work(:measure(boundary))))
  }

  // The liar confesses when challenged.
  claim if is_made and move == :work(:challenge(@village.liar())) {
    @has_happened(:confessed(@village.liar()))
  }

  // A dig turns up its own boundary's object, and nothing else turns up any.
  claim every boundary: Boundary {
    @has_dug(boundary) == (old @has_dug(boundary) or (is_made and move == :work(:dig(boundary))))
  }

  // A right ruling makes peace, a wrong one embitters, and nothing else changes a quarrel.
  claim every boundary: Boundary {
    @standing(boundary)
      == if is_made and move is :work(:rule(ruled, against)) and ruled == boundary {
        if against == true_story(@seed, boundary).at_fault {
          Standing.at_peace
        } else {
          Standing.embittered
        }
      } else {
        old @standing(boundary)
      }
  }

  // A sign that has shown stays, in the same place and with the same date.
  claim every find in old @finds() { @finds().has(find) }

  // A stake is where it was last driven, and nothing else ever moves one.
  claim every boundary: Boundary {
    every dike: Dike {
      if old @refusal(move) is none
          and move is :work(:stake(driven, side, knot))
          and (driven, side) == (boundary, dike) {
        @survey.stake(boundary, dike) == knot
      } else {
        @survey.stake(boundary, dike) == old @survey.stake(boundary, dike)
      }
    }
  }

  if @refusal(move) is not none { return }
  match move {
    :work(task) => {
      @daybook.push(Entry { morning: @morning, event: @outcome(task) })
      if task is :stake(boundary, dike, knot) { @survey.drive(boundary, dike, knot) }
      @tasks_left -= 1
    }
    :wait if @morning < last_morning => {
      @morning += 1
      @tasks_left = tasks_a_morning
      @daybook.push(Entry { morning: @morning, event: :dawned })
    }
    :wait | :seal => @is_over = true
  }
}

fn Game.outcome(self, task: Task) -> Event {
  match task {
    :hear(household) => :heard(household)
    :challenge(household) if household == @village.liar() => :confessed(household)
    :challenge(household) => :insulted(household)
    :ask_to_share(household) if will_share(self, household) => :agreed(household)
    :ask_to_share(household) => :declined(household)
    :measure(boundary) => :measured(boundary)
    :sound_river => :sounded_river
    :stake(boundary, dike, knot) =>
      :staked(boundary, dike, knot, @survey.stake(boundary, dike) is not none)
    :dig(boundary) => :dug(true_story(@seed, boundary))
    :rule(boundary, against) => :ruled(true_story(@seed, boundary), against)
  }
}

pub fn replay(seed: Seed, moves: [Move]) -> Game {
  claim identical(result, played(Game(seed), moves))
  claim result.seed == seed and result.village == Village(seed)

  // A save may have been forged, so this holds for any moves at all.
  claim never panics

  var game = Game(seed)
  spec start = game
  for index, move in moves {
    invariant identical(game, played(start, moves[..index]))

    game.play(move)
  }

  game
}

// The game as its player left it, having made each move once and in order.
spec fn played(start: Game, moves: [Move]) -> Game {
  latest = moves.last() else return start
  after_move(played(start, moves[..moves.size - 1]), latest)
}

// A spec function can't edit a game, so this does it for `played`.
fn after_move(game: Game, move: Move) -> Game {
  var next = game
  next.play(move)
  next
}

pub fn Game.has_happened(self, event: Event) -> Bool { @daybook.any(entry => entry.event == event) }

pub fn Game.has_heard(self, household: Household) -> Bool { @has_happened(:heard(household)) }

pub fn Game.has_agreed(self, household: Household) -> Bool { @has_happened(:agreed(household)) }

pub fn Game.has_challenged(self, household: Household) -> Bool {
  @has_happened(:confessed(household)) or @has_happened(:insulted(household))
}

pub fn Game.has_dug(self, boundary: Boundary) -> Bool {
  @daybook.any(entry => entry.event is :dug(story) and story.boundary == boundary)
}

pub fn Game.standing(self, boundary: Boundary) -> Standing { standing_after(@daybook, boundary) }

// The finds so far, in the order that they were made. Sounding the river brings one forward.
pub fn Game.finds(self) -> List<Find> {
  claim every find in result { is_on_old_line(find, @village) }

  // A sign shows exactly when its morning has come, and only once.
  claim every find in result { find.morning <= @morning }
  claim every due in @all_finds {
    @as_found(due).morning > @morning or result.has(@as_found(due))
  }

  claim every find in result {
    any due in @all_finds { find == @as_found(due) }
  }

  claim has_no_repeats(result)
  claim every index in 1..result.size { result[index - 1].morning <= result[index].morning }

  sounding = @daybook.first_where(entry => entry.event == :sounded_river)
  var found = List<Find>()
  for index, find in @all_finds {
    invariant every due in @all_finds[..index] {
      @as_found(due).morning > @morning or found.has(@as_found(due))
    }

    if find.specimen.edge == bank_edge and sounding is some(entry) {
      found.push(Find { ..find, morning: entry.morning })
    } else if find.morning <= @morning {
      found.push(find)
    }
  }

  found.sorted_by(find => find.morning)
}

// One of the season's finds, dated by the sounding if that's what brought it up.
pub spec fn Game.as_found(self, due: Find) -> Find {
  if due.specimen != :tamarisk { return due }
  sounding = @daybook.first_where(entry => entry.event == :sounded_river) else return due
  Find { ..due, morning: sounding.morning }
}

// The same from the player's side. The mud is never blank, gives nothing away early, and has
// said all that it knows by the ninth morning.
pub proof fn signs_keep_their_time(game: Game, specimen: Specimen) {
  spec is_showing = game.finds().any(find => find.specimen == specimen)
  spec is_sounded = specimen == :tamarisk and game.has_happened(:sounded_river)
  claim not game.finds().is_empty()
  claim if game.morning < specimen.earliest and not is_sounded { not is_showing }
  claim if game.morning > specimen.earliest or game.morning >= 9 or is_sounded { is_showing }

  due = game.all_finds.first_where(find => find.specimen == specimen) else return
  prove if game.morning > specimen.earliest or is_sounded {
    game.as_found(due).morning <= game.morning
  }
}

pub fn Game.finds_on(self, boundary: Boundary) -> List<Find> {
  claim has_no_repeats(result)
  claim every find in result { find.specimen.edge == boundary.edge and @all_finds.has(find) }

  @finds().filter(find => find.specimen.edge == boundary.edge)
}

pub fn Game.knows_of_loss(self) -> Bool { @finds().any(find => find.specimen.edge == bank_edge) }

// Measuring a boundary takes in every sign that's showing on it at the time.
pub fn Game.is_measured(self, find: Find) -> Bool {
  @daybook.any(entry => {
    entry.morning >= find.morning
      and entry.event is :measured(boundary)
      and boundary.edge == find.specimen.edge
  })
}

// Two measured points fix a straight line.
pub fn Game.is_proved(self, boundary: Boundary) -> Bool {
  // The truth is given away only for a measuring that was made once both signs were up.
  claim if result {
    every due in @all_finds {
      due.specimen.edge != boundary.edge or any entry in @daybook {
        entry.event == :measured(boundary) and entry.morning >= due.morning
      }
    }
  }

  // An edge has only two specimens, so two different ones are all that there are.
  spec measured = @finds_on(boundary).filter(find => @is_measured(find))
  prove has_no_repeats(measured)
  prove every find in measured { find.specimen.edge == boundary.edge and @all_finds.has(find) }
  prove if measured.size == 2 {
    every due in @all_finds {
      due.specimen.edge != boundary.edge or due == measured[0] or due == measured[1]
    }
  }

  @finds_on(boundary).count(find => @is_measured(find)) == 2
}
