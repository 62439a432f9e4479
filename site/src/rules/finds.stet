// The plants and animals that give away the old lines, and where and when each appears.
import random
import ./dice { roll }
import ./land { Edge }
import ./village { Seed, Village }

// Each boundary has an early sign and a late one. The high ground drained first and sprouts first.
pub table Specimen | edge: Edge | earliest: Int {
  acacia           | 1          | 1
  hoopoe           | 1          | 3
  scarab           | 2          | 2
  halfa            | 2          | 4
  flax             | 3          | 3
  poppy            | 3          | 5
  sedge            | 4          | 4
  toad             | 4          | 6
  snail            | 5          | 5
  ibis             | 5          | 7
  tamarisk         | 6          | 8
}

// `along` is in tenths of the way from the north dike, and `depth` is in tenths of a knot.
pub data Find { key specimen: Specimen, morning: Int, along: Int, depth: Int }

// Every sign of the season, in the order that they come up.
pub fn place_signs(seed: Seed, village: Village) -> List<Find> {
  claim every find in result { is_on_old_line(find, village) }
  claim is_whole_season(result)

  var rng = random.stream(seed, 1)
  var finds = List<Find>()
  for specimen in Specimen.all {
    // A boundary's two signs come up at opposite ends, so that a rope can be laid over them.
    is_north = (Int(specimen) + specimen.edge + seed) % 2 == 0
    along = if is_north { roll(edit rng, 1, 3) } else { roll(edit rng, 7, 9) }

    // There's always something to see on the first morning.
    delay = if specimen.earliest == 1 { 0 } else { rng.below(2) }
    depth = village.old_lines[specimen.edge].depth(along)
    finds.push(Find { specimen, morning: specimen.earliest + delay, along, depth })
  }

  finds.sorted_by(find => find.morning)
}

// Nature never lies: the find is between the dikes, and in line with both ends of its old edge.
pub spec fn is_on_old_line(find: Find, village: Village) -> Bool {
  line = village.old_lines[find.specimen.edge]
  0 < find.along < 10 and find.depth - 10 * line.north == (line.south - line.north) * find.along
}

// Each specimen comes up once, at most a day after its earliest, and one is there from the start.
// Two signs of one edge are far enough apart to fix it.
pub spec fn is_whole_season(finds: [Find]) -> Bool {
  (every specimen: Specimen {
    any find in finds { find.specimen == specimen }
  })
    and has_no_repeats(finds)
    and (every find in finds { 0 <= find.morning - find.specimen.earliest <= 1 })
    and (any find in finds { find.morning == 1 })
    and every one in finds {
      every other in finds {
        if one.specimen != other.specimen and one.specimen.edge == other.specimen.edge {
          one.along - other.along >= 4 or other.along - one.along >= 4
        }
      }
    }
}

pub spec fn has_no_repeats(finds: [Find]) -> Bool {
  every later in 0..finds.size {
    every earlier in 0..later { finds[earlier].specimen != finds[later].specimen }
  }
}

test "two signs of a boundary are far enough apart to fix it" (seed: Seed) {
  finds = place_signs(seed, Village(seed))
  expect finds.size == Specimen.all.size and finds[0].morning == 1
  for edge in 1..=5 {
    [early, late] = finds.filter(find => find.specimen.edge == edge) else panic("not a pair")
    expect (early.along - late.along).abs() >= 4 and early.morning < late.morning <= 8
  }
}
