// What Nebet writes of the things that are dug up. She gives the evidence, and never the verdict.
import ../rules/quarrel { Story }
import ./specimens { Label }

pub table label(story: Story) -> Label {
  :smoke_pot    => Label { name: "Smoke pot", latin: "Olla fumifera", feature: "Thorn twigs, cut clean" }
  :ox_bell      => Label { name: "Ox bell", latin: "Tintinnabulum bovis", feature: "A stump, chewed to a brush" }
  :whorl        => Label { name: "Spindle whorl", latin: "Verticillus inscriptus", feature: "Writing, very small and even" }
  :letter       => Label { name: "Clay letter", latin: "Epistula clausa", feature: "The weaver's seal, unbroken" }
  :crocodile    => Label { name: "Clay crocodile", latin: "Crocodilus fictilis", feature: "Twelve rings of copper" }
  :purse        => Label { name: "Steward's purse", latin: "Marsupium plenum", feature: "The granary key, on the same cord" }
  :sluice_board => Label { name: "Sluice board", latin: "Tabula morsa", feature: "A tooth, capped with gold" }
  :beer_jar     => Label { name: "Beer jar", latin: "Urceus cervisiae", feature: "Small handprints, in five sizes" }
  :tally        => Label { name: "Maltster's tally", latin: "Tessera frumentaria", feature: "The ferryman's knot" }
  :flask        => Label { name: "Healer's flask", latin: "Ampulla medici", feature: "The ferryman's knot" }
}

pub fn field_note(story: Story) -> Text {
  match story {
    :smoke_pot => "A pot for smoking bees, lying just where the gap was. It is packed with thorn"
      + " twigs, and all round it are the stubs of hundreds more, a few for every day of a summer."
      + " Each was taken off on the slant, at one stroke. I have yet to meet the ox that carries a"
      + " knife."
    :ox_bell => "A bell, beaten out of the butt of an army spear. Its collar is caught on a stump"
      + " in the very middle of the gap, with red hairs in the knot. Every stump nearby has been"
      + " frayed by broad, flat teeth. I have known bees for many years, and never one that wore a"
      + " bell."
    :whorl => "Round the rim, in a hand as even as weaving: “Nakht, ask me again at harvest.” It"
      + " has been tied to an ox halter with a soldier's hitch, and worn smooth by years as a"
      + " toggle. So it arrived, and was found useful. I wonder what they teach them in the army."
    :letter => "It is addressed to Nakht and dated nine years ago, and the seal is whole. Round"
      + " its middle is a groove, with a tuft of warp still in it, such as a weight gets from"
      + " years of hanging on a loom. There is one loom in this village. Until the flood, I doubt"
      + " that this had been out of doors."
    :crocodile => "A hollow crocodile, with the temple's seal on its stopper. It came down nose"
      + " first, and hard, from the direction of the loom. Your spade has opened it, which nobody"
      + " else had. Inside are twelve rings of copper, and a slip: “For Mother's shroud.” I asked,"
      + " and twelve was the price."
    :purse => "Twelve rings of copper, and a tag: “For the weaver. Marked as paid. Must take it"
      + " round tomorrow.” The cord has worn through where it rubbed on a belt, and the temple"
      + " granary's old key is still on it. One does not hand over one's key with a payment. It"
      + " has been a long tomorrow."
    :sluice_board => "The board that shut the ditch. It has been dragged out many times, always"
      + " from the temple's side, by someone who used no hands and left a tooth in it. I know of"
      + " just one resident who has his teeth gilded, and of just one whose duty it is to latch"
      + " him in at night."
    :beer_jar => "It was wedged under the sluice board, and its shoulder is worn from propping it"
      + " open night after night. It still smells of malt. There are handprints all over the"
      + " pitch, in five sizes, none of them full grown. I have been round the village, counting"
      + " children."
    :tally => "It washed up the channel with a splinter of the ferry, tied to the neck of a sack."
      + " It is from the maltster on the far bank, and has that night's date: “Six sacks, for his"
      + " sister, who must have them by dawn. Woken at midnight.” Nothing else was aboard. I have"
      + " no joke for this one."
    :flask => "It washed up the channel, lashed to a splinter of the ferry and still full. It is"
      + " from the healer on the far bank, and has that night's date: “For his son's fever, as the"
      + " mother wished. Woken at midnight.” He carried nothing else. I have no joke for this one."
  }
}

pub fn whereabouts(story: Story, morning: Int) -> Text {
  boundary = story.boundary
  "Dug up on morning {morning}, on the {boundary.title} between {boundary.inland.title} and"
    + " {boundary.riverward.title}."
}
