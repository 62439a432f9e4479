// All the words on a plate, whether it shows a sign or something that was dug up.
import ../rules/shelf { Plate, plates_a_flood }
import ./relics
import ./specimens { buried, cover }

pub const numerals: [Str; plates_a_flood] = [
  "I", "II", "III", "IV", "V", "VI", "VII", "VIII", "IX", "X", "XI", "XII", "XIII", "XIV", "XV",
  "XVI",
]

// `parts` names what the drawing marks a, b and c.
pub data Caption { name: Text, latin: Text, parts: List<Text>, note: Text, whereabouts: Text }

pub fn caption(plate: Plate) -> Caption {
  (label, note, whereabouts) = match plate {
    :sign(find) => (
      specimens.label(find.specimen),
      specimens.field_note(find.specimen),
      specimens.whereabouts(find),
    )
    :relic(story, morning) =>
      (relics.label(story), relics.field_note(story), relics.whereabouts(story, morning))
  }

  parts: List<Text> = [label.feature, cover(plate.edge()), buried(plate.edge())]
  Caption { name: label.name, latin: label.latin, parts, note, whereabouts }
}
