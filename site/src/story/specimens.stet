// What Nebet the naturalist writes on her plates.
import ../rules/finds { Find, Specimen }
import ../rules/land { Boundary, Edge, bank_edge }

// `feature` names the part that gives the specimen away.
pub data Label { name: Str, latin: Str, feature: Str }

pub table label(specimen: Specimen) -> Label {
  :acacia   => Label { name: "Nile acacia", latin: "Vachellia nilotica", feature: "Thorns, already" }
  :hoopoe   => Label { name: "Hoopoe", latin: "Upupa epops", feature: "Crest, raised in triumph" }
  :scarab   => Label { name: "Scarab", latin: "Scarabaeus sacer", feature: "Last year's dung" }
  :halfa    => Label { name: "Halfa grass", latin: "Desmostachya bipinnata", feature: "Blades that cut" }
  :flax     => Label { name: "Stray flax", latin: "Linum usitatissimum", feature: "The flower, from memory" }
  :poppy    => Label { name: "Corn poppy", latin: "Papaver rhoeas", feature: "The ragged first leaves" }
  :sedge    => Label { name: "Nut sedge", latin: "Cyperus rotundus", feature: "Three-sided stem" }
  :toad     => Label { name: "Square-marked toad", latin: "Sclerophrys regularis", feature: "Skin, still damp" }
  :snail    => Label { name: "Apple snail", latin: "Pila ovata", feature: "A water snail's shell" }
  :ibis     => Label { name: "Sacred ibis", latin: "Threskiornis aethiopicus", feature: "Bill, which feels its way" }
  :tamarisk => Label { name: "Drowned tamarisk", latin: "Tamarix nilotica", feature: "The ferryman's knot" }
}

// What lies under the silt along an edge.
pub table buried(edge: Edge) -> Str {
  1    => "Roots of the old hedge"
  2    => "The path, packed hard by hooves"
  3    => "Seed dropped from the flax sheaves"
  4    => "The buried ditch, still wet"
  5    => "The soft fill of the old channel"
  else => "The old bank"
}

pub fn cover(edge: Edge) -> Str {
  if edge == bank_edge { "The river" } else { "This year's silt" }
}

pub fn whereabouts(find: Find) -> Text {
  place = match Boundary.all.first_where(boundary => boundary.edge == find.specimen.edge) {
    some(boundary) =>
      "on the {boundary.title} between {boundary.inland.title} and {boundary.riverward.title}"
    none => "in the river beyond Merit's field"
  }

  "Found on morning {find.morning}, {place}."
}

pub fn field_note(specimen: Specimen) -> Text {
  match specimen {
    :acacia => "Four days old and armed. The flood tore out the hedge, but every root it left"
      + " behind has taken offense and sent up a shoot. No one planted this to make a point,"
      + " which is more than I can say for anything else you will hear this week."
    :hoopoe => "She crossed forty paces of good mud without a glance, stopped, and drew out a grub"
      + " as fat as my thumb. Such grubs live only in rotting thorn roots. She is dressed like a"
      + " governor's wife and knows more than his surveyors."
    :scarab => "He went down through clean silt and came up with dung, so the cattle walked here."
      + " The priests say that he rolls the sun across the sky. I have watched him for an hour,"
      + " and I hope the sun is handled with more care."
    :halfa => "Nothing else will push through ground that oxen have trodden for sixty years."
      + " Your rope is twisted from this very grass, so you might say that it has come up to"
      + " show a relation the way."
    :flax => "Nobody asked for it, and here is flax. The sheaves were always stood along the edge"
      + " of the field, and they dribbled seed where they stood. It is only a green thread so far."
      + " I have drawn it in flower, because I am old and cannot always wait."
    :poppy => "The weeders pull poppies from the flax and throw them just as far as the neighbor's"
      + " side, and not a step farther. Thirty years of small malice have sown a perfectly"
      + " straight line. The red is my own prediction."
    :sedge => "Roll the stem in your fingers: three corners. Sedge must have wet feet, and a"
      + " ditch goes on holding water long after it is buried. Every farmer here has tried to"
      + " kill this plant. It bears no grudge, and gives evidence for free."
    :toad => "The mud blinked at me. She dug into the ditch wall before the flood, and has come"
      + " straight up, as toads do, having no imagination. I value that in a witness."
    :snail => "A water snail, a long way from water and in no hurry to explain. When the flood"
      + " falls they follow the last wet ground and shut their doors. She has stopped exactly"
      + " over the channel, and believes that she is in it."
    :ibis => "Seven of them, in single file, stitching the mud. A pace to either side the bill"
      + " stops short, but here it sinks to the eyes. They are sacred to Thoth, who invented"
      + " measuring. I think he had it from them."
    :tamarisk => "I did not want to draw this one. A tamarisk cannot root in open water, and"
      + " there is a ferryman's mooring line still tied to it. It has not moved. It stands"
      + " on the old bank, and everything between here and there was Merit's barley."
  }
}
