// Whole seasons in any flood, against a plain account of the stakes, the sowing and the measuring.
import ./finds { Specimen, place_signs }
import ./game { Game, Move, replay }
import ./harvest { moisture, sacks_forecast, sacks_grown, sown_on }
import ./land { Boundary, Dike, Household }
import ./move_helpers { stakes, waits }
import ./shelf { Plate, plates }
import ./village { Seed }

type Slip = Int where -4 <= it <= 4
type Days = Int where 1 <= it <= 3

// A stake at a random knot is nearly always refused, so most of these go near their old lines.
type Step =
  | line(Boundary, Slip, Slip)
  | measure(Boundary)
  | dig(Boundary)
  | rest(Days)
  | other(Move)

fn moves_for(game: Game, step: Step) -> List<Move> {
  match step {
    :line(boundary, north, south) => {
      truth = game.village.old_lines[boundary.edge]
      stakes(boundary, truth.north + north, truth.south + south)
    }
    :measure(boundary) => [:work(:measure(boundary))]
    :dig(boundary) => [:work(:measure(boundary)), :work(:dig(boundary))]
    :rest(days) => waits(days)
    :other(move) => [move]
  }
}

type Model {
  knots: Map<(Int, Dike), Int> = Map(),
  last_dug: Map<Household, Int> = Map(),
  measured: Set<Specimen> = Set(),
}

fn Model.record(edit self, game: Game, move: Move) {
  if move is :work(:stake(boundary, dike, knot)) {
    @knots[(boundary.edge, dike)] = knot
    for field in [boundary.edge - 1, boundary.edge] {
      @last_dug[Household.all[field]] = game.morning
    }
  } else if move is :work(:dig(boundary)) {
    for who in [boundary.inland, boundary.riverward] { @last_dug[who] = game.morning }
  } else if move is :work(:measure(boundary)) {
    for find in place_signs(game.seed, game.village) {
      if find.specimen.edge == boundary.edge and find.morning <= game.morning {
        @measured.add(find.specimen)
      }
    }
  }
}

fn Model.beds(self, field: Int) -> Int? {
  var beds = 0
  for dike in Dike.all {
    beds += (try @knots.get((field + 1, dike))) - (try @knots.get((field, dike)))
  }

  beds
}

fn Model.compare(self, game: Game) {
  for field, who in Household.all {
    expect game.survey.beds(who) == (@beds(field) else 0)
    if @beds(field) is some(beds) {
      morning = @last_dug.get(who) else panic("a plot has stakes")
      expect sown_on(game, who) == morning
      expect sacks_grown(game, who) == 4 * beds * moisture(who, morning) / 100
      expect sacks_forecast(game, who) == sacks_grown(game, who)
    } else {
      expect sown_on(game, who) is none and sacks_grown(game, who) == 0
    }
  }

  for boundary in Boundary.all {
    signs = Specimen.all.filter(specimen => specimen.edge == boundary.edge)
    expect game.is_proved(boundary) == signs.all(specimen => @measured.has(specimen))
  }
}

test "a season agrees with a plain model, and with its own replay" (seed: Seed, steps: [Step; 24]) {
  var game = Game(seed), model = Model {}, moves = List<Move>()
  for dike in Dike.all {
    model.knots[(0, dike)] = 0
    model.knots[(6, dike)] = game.village.bank.at(dike)
  }

  for step in steps {
    for move in moves_for(game, step) {
      (finds, shelf) = (game.finds(), plates(game))
      if game.refusal(move) is none { model.record(game, move) }
      game.play(move)
      moves.push(move)
      model.compare(game)
      expect replay(seed, moves) == game
      expect game.finds()[..finds.size] == finds

      // A plate's numeral is its place in this list.
      expect plates(game)[..shelf.size] == shelf
      expect plates(game).filter(plate => plate is :sign(_))
        == game.finds().map(find => Plate.sign(find))
      expect plates(game).size
        == game.finds().size + Boundary.all.count(boundary => game.has_dug(boundary))
    }
  }
}
