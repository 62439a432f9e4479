import test_tabs { BrowserTab, css }
import ../page_helpers { hear, measure, pass_mornings, seal, start, start_flood }
import ../rules/finds { Specimen }
import ../rules/land { Boundary, Household }
import ../rules/village { Village }
import ../story/specimens { label }
import ./layout { line_path }

with test_tabs

test "signs come up on the map, on the old lines" {
  tab = start()
  expect tab.attribute(css(".sign"), "transform") == "translate(120 721)"
  pass_mornings(tab, 3)
  expect tab.count(css(".sign")) == 5
}

data Sighting { specimen: Specimen, morning: Int, x: Int, y: Int }

// Flood 1's signs. The dikes are at x = 50 and x = 750, and knot k is at y = 820 - 10k.
const sightings = [
  Sighting { specimen: :acacia, morning: 1, x: 120, y: 721 },
  Sighting { specimen: :hoopoe, morning: 4, x: 680, y: 729 },
  Sighting { specimen: :scarab, morning: 3, x: 540, y: 617 },
  Sighting { specimen: :halfa, morning: 4, x: 260, y: 613 },
  Sighting { specimen: :flax, morning: 3, x: 260, y: 509 },
  Sighting { specimen: :poppy, morning: 6, x: 540, y: 521 },
  Sighting { specimen: :sedge, morning: 5, x: 540, y: 393 },
  Sighting { specimen: :toad, morning: 6, x: 120, y: 399 },
  Sighting { specimen: :snail, morning: 5, x: 260, y: 266 },
  Sighting { specimen: :ibis, morning: 8, x: 540, y: 274 },
  Sighting { specimen: :tamarisk, morning: 8, x: 680, y: 116 },
]

fn sign_of(specimen: Specimen) -> Text { ".sign:has([data-specimen={specimen.name}])" }

// The numbers in an attribute such as "translate(120 721)" or "M 50 720 L 750 730".
fn numbers(tab: BrowserTab, selector: Str, attribute: Str) -> List<Int> {
  text = tab.attribute(css(selector), attribute) else panic("no such attribute")
  text.replace("(", " ").replace(")", " ").words().list().filter_map(word => word.to_int())
}

test "each morning the map has just the signs that are due, each in its place" {
  set_time_limit(120s)
  tab = start()
  for morning in 1..=12 {
    due = sightings.filter(sighting => sighting.morning <= morning)
    expect tab.count(css(".sign")) == due.size
    for sighting in due {
      expect numbers(tab, sign_of(sighting.specimen), "transform") == [sighting.x, sighting.y]
    }

    // Waiting alone proves no line, but it does uncover the lost strip.
    expect tab.count(css(".old-line")) == 0
    expect tab.count(css(".lost-strip")) == if morning < 8 { 0 } else { 1 }
    if morning < 12 { pass_mornings(tab, 1) }
  }
}

test "each sign's spot is in its place on the screen, and opens its own measured plate" {
  set_time_limit(120s)
  tab = start()
  pass_mornings(tab, 7)
  for boundary in Boundary.all {
    measure(tab, boundary.title)
    if boundary == :flax { pass_mornings(tab, 1) }
  }

  for sighting in sightings {
    spot = css("{sign_of(sighting.specimen)} .spot")
    (map, dot) = (tab.bounding_box(css("#map")), tab.bounding_box(spot))
    x = (dot.x + dot.width / 2.0 - map.x) * 800.0 / map.width
    y = (dot.y + dot.height / 2.0 - map.y) * 900.0 / map.height
    expect (x.round(), y.round()) == (F64(sighting.x), F64(sighting.y))

    tab.click(spot)
    expect tab.texts(css(".plate h3")) == [label(sighting.specimen).name]
    expect tab.count(css(".plate [data-specimen={sighting.specimen.name}]")) == 1
    knots = (F64(820 - sighting.y) / 10.0).to_fixed(1)
    expect tab.is_visible("Measured at {knots} knots from the desert.")
      == (sighting.specimen != :tamarisk)
    tab.press("escape")
  }
}

test "in other floods too, every sign stands on the old line that's drawn at the harvest" {
  set_time_limit(120s)
  seed = each(2, 4, 9, 9999)
  tab = start_flood(seed)
  pass_mornings(tab, 11)
  seal(tab, button: "End the season")
  for specimen in Specimen.all {
    (north_y, south_y) = drawn_edge(tab, specimen.edge)
    truth = Village(seed).old_lines[specimen.edge]
    expect (north_y, south_y) == (820 - 10 * truth.north, 820 - 10 * truth.south)
    [x, y] = numbers(tab, sign_of(specimen), "transform") else panic("not a point")
    expect 50 < x < 750 and (y - north_y) * 700 == (south_y - north_y) * (x - 50)
  }
}

// Where an old edge meets each dike. The old bank is the far side of the lost strip.
fn drawn_edge(tab: BrowserTab, edge: Int) -> (Int, Int) {
  if Boundary.all.get(edge - 1) is some(boundary) {
    [50, north_y, 750, south_y] =
      numbers(tab, ".old-line[data-line={boundary.name}]", "d") else panic("not a line")
    return (north_y, south_y)
  }

  [50, _, 750, _, south_y, 50, north_y] = numbers(tab, ".lost-strip", "d") else panic("not a strip")
  (north_y, south_y)
}

test "each household's memory is drawn as it tells it, the lie included" {
  set_time_limit(120s)
  tab = start()
  outlines = [
    "M 50 820 L 750 820 V 720 L 50 690 Z",
    "M 50 740 L 750 760 V 600 L 50 600 Z",
    "M 50 630 L 750 640 V 510 L 50 480 Z",
    "M 50 530 L 750 550 V 360 L 50 370 Z",
    "M 50 410 L 750 420 V 230 L 50 200 Z",
    "M 50 280 L 750 300 V 120 L 50 80 Z",
  ]

  for index, household in Household.all {
    hear(tab, household.title)
    expect tab.count(css(".remembered")) == index + 1
    expect tab.attribute(css(".remembered.visited"), "d") == outlines[index]
    pass_mornings(tab, 1)
  }
}

fn hear_everyone(tab: BrowserTab) {
  for household in Household.all {
    hear(tab, household.title)
    if household == :senet { pass_mornings(tab, 1) }
  }
}

test "on the dry mud, Nakht's two lines are edged in ink, and each has his name" {
  set_time_limit(120s)
  tab = start_flood(42)
  hear_everyone(tab)
  pass_mornings(tab, 8)
  expect tab.is_visible("Morning 10 of 12")
  expect tab.texts(css(".memory-tag[data-household=nakht]")) == ["Nakht", "Nakht"]
  expect tab.count(css(".memory-line[data-household=nakht]:has([stroke='#2f2216'])")) == 2
}

// WCAG's relative luminance of an element's stroke, which is written like "#f08d62".
fn luminance(tab: BrowserTab, selector: Str) -> F64 {
  color = tab.attribute(css(selector), "stroke") else panic("no stroke")
  [(1, 0.2126), (3, 0.7152), (5, 0.0722)].sum(((at, weight)) => {
    level = F64(color[at..at + 2].parse_digits(16) else panic("not a color")) / 255.0
    weight * ((level + 0.055) / 1.055).pow(2.4)
  })
}

test "every memory brings its own contrast, and has its teller's name on it, clear of all else" {
  set_time_limit(120s)
  seed = each(1, 8, 42, 9999)
  tab = start_flood(seed)
  tab.set_reduced_motion(true)
  hear_everyone(tab)
  pass_mornings(tab, 8)
  map = tab.bounding_box(css("#map"))
  clutter = tab.bounding_boxes(css(".memory-tag rect, .halo, .holder"))
  for who in Household.all {
    edges = [who.inland_edge, who.river_edge].filter(edge => edge > 0)
    tag = ".memory-tag[data-household={who.name}]"
    expect tab.texts(css(tag)) == List<Text>.filled(edges.size, who.title)
    for index, box in tab.bounding_boxes(css("{tag} rect")) {
      line = Village(seed).memory(who, edges[index])
      x = (box.x + box.width / 2.0 - map.x) * 800.0 / map.width
      y = (box.y + box.height / 2.0 - map.y) * 900.0 / map.height
      knots = F64(line.north) + F64(line.south - line.north) * (x - 50.0) / 700.0
      expect (820.0 - 10.0 * knots - y).abs() < 1.0
      expect clutter.count(other => other.overlaps(box)) == 1

      strokes = ".memory-line[data-household={who.name}] [d='{line_path(line)}']"
      (edging, core) =
        (luminance(tab, "{strokes}:first-child"), luminance(tab, "{strokes}:last-child"))
      expect (core + 0.05) / (edging + 0.05) >= 4.5
    }
  }
}
