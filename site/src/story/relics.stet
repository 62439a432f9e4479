// What Nebet writes of the things that are dug up. She gives the evidence, and never the verdict.
import ../rules/quarrel { Story }
import ./specimens { Label }

pub table label(story: Story) -> Label {
  :smoke_pot => Label { name: "Smoke pot", latin: "Olla fumifera", feature: "Thorn twigs, cut clean" }
  :ox_bell => Label { name: "Ox bell", latin: "Tintinnabulum bovis", feature: "A stump, chewed to a brush" }
  :whorl => Label { name: "Spindle whorl", latin: "Verticillus inscriptus", feature: "Writing, very small and even" }
  :letter => Label { name: "Clay letter", latin: "Epistula clausa", feature: "The weaver's seal, unbroken" }
  :crocodile => Label { name: "Clay crocodile", latin: "Crocodilus fictilis", feature: "Twelve rings of copper" }
  :purse => Label { name: "Steward's purse", latin: "Marsupium plenum", feature: "The granary key, on the same cord" }
  :sluice_board => Label { name: "Sluice board", latin: "Tabula morsa", feature: "A tooth, capped with gold" }
  :beer_jar => Label { name: "Beer jar", latin: "Urceus cervisiae", feature: "Small handprints, in five sizes" }
  :tally => Label { name: "Maltster's tally", latin: "Tessera frumentaria", feature: "The ferryman's knot" }
  :flask => Label { name: "Healer's flask", latin: "Ampulla medici", feature: "The ferryman's knot" }
}
