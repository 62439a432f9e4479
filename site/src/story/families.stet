// The six households, and everything that they say.
import ../rules/game { Entry }
import ../rules/land { Household }
import ../rules/quarrel { standing_after }

pub data Family {
  trade: Text,
  about: Text,
  testimony: Text,
  // What Nebet makes of the testimony.
  aside: Text,
  confession: Text,
  outrage: Text,
  consent: Text,
  refusal: Text,
}

// How a household talks, and is talked of, once these entries have been written. Each but Merit has
// a grudge against its neighbor toward the river, and drops it if they make peace.
pub fn family_after(entries: [Entry], household: Household) -> Family {
  has_forgiven = household.boundaries().any(
    boundary => boundary.inland == household and standing_after(entries, boundary) == :at_peace
  )

  if has_forgiven { family_at_peace(household) } else { family(household) }
}

pub table family(household: Household) -> Family {
  :ipuy    => ipuy
  :nakht   => nakht
  :senet   => senet
  :userhat => userhat
  :kawit   => kawit
  :merit   => merit
}

// The testimony always comes before a ruling, so it needs no second version.
table family_at_peace(household: Household) -> Family {
  :ipuy    => ipuy_at_peace
  :nakht   => nakht_at_peace
  :senet   => senet_at_peace
  :userhat => userhat_at_peace
  :kawit   => kawit_at_peace
  :merit   => merit
}

const ipuy = Family {
  trade: "the beekeeper",
  about: "He is raising three granddaughters on the highest, driest field. He blames Nakht's ox"
    + " for the gap in the hedge, and has not forgiven it.",
  testimony: "Sixty floods I have seen, and the hedge was always well down the slope. My bees were"
    + " tired when they got there. If it seemed nearer last year, that is because Nakht's ox ate"
    + " the far side of it.",
  aside: "Ipuy gave us honey before he gave us evidence. I mention the order.",
  confession: "Three girls, and one small field to split among them when I go. I thought: who will"
    + " check an old man's memory? I had forgotten about the roots.",
  outrage: "I held you on my knee when you were stung. Go away. I am going to tell the bees.",
  consent: "A hive that loses a comb does not make one bee go hungry. Take my share, child.",
  refusal: "The river has never once come up here to do me a favor. Why should I pay its debts?",
}

const ipuy_at_peace = Family {
  ..ipuy,
  about: "He is raising three granddaughters on the highest, driest field. He is on good terms"
    + " with Nakht again, and even with the ox.",
}

const nakht = Family {
  trade: "the herdsman",
  about: "An old soldier with four oxen. He asked Senet to marry him nine years ago, and has"
    + " driven his cattle past her linen every day since.",
  testimony: "The king gave me this ground for a spear through the thigh, and I have paced it"
    + " daily. The hedge was far up toward the old man's hives. The path ran close by Senet's"
    + " door. Very close. I had no reason for noticing.",
  aside: "Nakht measures in paces, and has one leg shorter than the other. He uses the long one.",
  confession: "I moved the path on purpose. If it ran through her flax she would have to come out"
    + " and shout at me. It has been a quiet year.",
  outrage: "The last man who called me that is in Nubia. Parts of him.",
  consent: "On the march, when a waterskin burst, every man drank less. Take it.",
  refusal: "I gave up ground once, under a better officer than you. I did not care for it.",
}

const nakht_at_peace = Family {
  ..nakht,
  about: "An old soldier with four oxen. He knows at last what became of Senet's answer, and has"
    + " been seen washing the cattle.",
  confession: "I moved the path on purpose, so that she would have to come out and shout at me. I"
    + " had no idea then that she might come out and talk.",
}

const senet = Family {
  trade: "the weaver",
  about: "She keeps two sisters and a loom. She has been dunning Userhat for his mother's shroud"
    + " for so long that she asks after it by name.",
  testimony: "I count threads for a living, so I do not misremember. My flax ran from that man's"
    + " dung heap to well inside what the steward calls the god's. Ask the steward. Ask him, while"
    + " you are there, whether his mother is comfortable.",
  aside: "Senet did not stop weaving while she spoke. The cloth got noticeably tighter.",
  confession: "Forty cubits of my best linen he buried, and I never saw a copper. I worked out"
    + " what that comes to in land, and I remembered exactly that much.",
  outrage: "Find one false thread in anything that I ever made. Go on. I will wait.",
  consent: "When cloth shrinks, it shrinks all over. Otherwise it tears. Very well.",
  refusal: "I have given enough on credit in this village. Most of it is buried.",
}

const senet_at_peace = Family {
  ..senet,
  about: "She keeps two sisters and a loom. She and Userhat have laid his mother's shroud to rest,"
    + " and are at a loss for small talk.",
  confession: "I was still sore about the shroud. I worked out what forty cubits of linen comes to"
    + " in land, and I remembered exactly that much.",
  refusal: "I cut my cloth for people whose measure I trust. I have not finished taking yours.",
}

const userhat = Family {
  trade: "the temple steward",
  about: "He farms for the crocodile god, and for nine relations. He believes that Kawit opens his"
    + " ditch at night, and has caught two colds watching.",
  testimony: "I want nothing for myself. But the god recalls a broad field, from deep in the"
    + " weaver's weeds to the very wall of the brewery. It was all written down, on a roll that"
    + " the god, in his wisdom, allowed to get wet.",
  aside: "I have met the god. He is seven cubits long and has never mentioned land.",
  confession: "The granary is short, and the auditor comes from Thebes at harvest. I lent the"
    + " grain out in the bad year and hadn't the heart to ask for it back. Please don't tell"
    + " anyone about the heart.",
  outrage: "I shall mention you to the god. At feeding time.",
  consent: "It was the god's own river that did it. I suppose that he can hardly complain.",
  refusal: "Temple land cannot be given away on the word of someone with a piece of string.",
}

const userhat_at_peace = Family {
  ..userhat,
  about: "He farms for the crocodile god, and for nine relations. Now that he and Kawit have"
    + " settled the matter of the ditch, he sleeps indoors.",
}

const kawit = Family {
  trade: "the brewer",
  about: "She has five children and a debt. The drowned ferryman was her brother, and she has not"
    + " spoken to his widow since the night he went out.",
  testimony: "I never touched the steward's ditch, which anyway ran much farther up than he says."
    + " And the channel was nearly at the water. Our father left that side to my brother, and"
    + " she let him take the boat out in the dark. Write that down too.",
  aside: "Kawit never once looked toward the river. It takes some effort, from where she stands.",
  confession: "It was our father's ground. I could not bear to see her walk on it, with him not"
    + " there. I know where the channel was. We sailed reed boats in it.",
  outrage: "I water the beer, and everyone knows it. I have never watered the truth.",
  consent: "Not for her. For his boy. He has my brother's ears, poor thing.",
  refusal: "That woman has had enough from my family.",
}

const kawit_at_peace = Family {
  ..kawit,
  about: "She has five children and a debt. The drowned ferryman was her brother. She and his"
    + " widow are speaking again, and have a lot to catch up on.",
  consent: "For Merit, then, and for his boy. He has my brother's ears, poor thing.",
  refusal: "I wish Merit well, and I mean it. But I have five children, and it's you who are"
    + " asking.",
}

// Merit is never the liar, so she has no confession, and she never refuses to share.
const merit = Family {
  trade: "the ferryman's widow",
  about: "She feeds her small son, and the families of two drowned oarsmen. She claims more land"
    + " than there is room for, and the whole village has noticed.",
  testimony: "I know what they are saying. But it was a wide field. I used to carry his dinner"
    + " from the channel to the tamarisk where he tied the boat, and it was cold when I got there."
    + " Now it is a few steps to the water, and not one tree on the bank.",
  aside: "Merit's field, as she tells it, ends well out in the Nile. A liar would have done better.",
  confession: "",
  outrage: "You too, then. I thought that someone with a rope might know better.",
  consent: "So I was not mad. Thank you. I can bear my part, if it is only my part.",
  refusal: "",
}
