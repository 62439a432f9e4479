// The six households, and everything that they say.
import ../rules/land { Household }

pub data Family {
  trade: Text,
  about: Text,
  testimony: Text,
  // What Nebet makes of the testimony.
  aside: Text,
  confession: Text,
  outrage: Text,
  consent: Text,
  refusal: Text,
}

pub table family(household: Household) -> Family {
  :ipuy    => ipuy
  :nakht   => nakht
  :senet   => senet
  :userhat => userhat
  :kawit   => kawit
  :merit   => merit
}

const ipuy = Family {
  trade: "the beekeeper",
  about: "He is raising three granddaughters on the highest, driest field. He has not forgiven"
    + " Nakht's ox for eating the hedge.",
  testimony: "Sixty floods I have seen, and the hedge was always well down the slope. My bees were"
    + " tired when they got there. If it seemed nearer last year, that is because Nakht's ox ate"
    + " the far side of it.",
  aside: "Ipuy gave us honey before he gave us evidence. I mention the order.",
  confession: "Three girls, and one small field to split among them when I go. I thought: who will"
    + " check an old man's memory? I had forgotten about the roots.",
  outrage: "I held you on my knee when you were stung. Go away. I am going to tell the bees.",
  consent: "A hive that loses a comb does not make one bee go hungry. Take my share, child.",
  refusal: "The river has never once come up here to do me a favor. Why should I pay its debts?",
}

const nakht = Family {
  trade: "the herdsman",
  about: "An old soldier with four oxen. He asked Senet to marry him nine years ago, and has"
    + " driven his cattle past her linen every day since.",
  testimony: "The king gave me this ground for a spear through the thigh, and I have paced it"
    + " daily. The hedge was far up toward the old man's hives. The path ran close by Senet's"
    + " door. Very close. I had no reason for noticing.",
  aside: "Nakht measures in paces, and has one leg shorter than the other. He uses the long one.",
  confession: "I moved the path on purpose. If it ran through her flax she would have to come out"
    + " and shout at me. It has been a quiet year.",
  outrage: "The last man who called me that is in Nubia. Parts of him.",
  consent: "On the march, when a waterskin burst, every man drank less. Take it.",
  refusal: "I gave up ground once, under a better officer than you. I did not care for it.",
}

const senet = Family {
  trade: "the weaver",
  about: "She keeps two sisters and a loom. Userhat has owed her for his mother's shroud for so"
    + " long that she asks after it by name.",
  testimony: "I count threads for a living, so I do not misremember. My flax ran from that man's"
    + " dung heap to well inside what the steward calls the god's. Ask the steward. Ask him, while"
    + " you are there, whether his mother is comfortable.",
  aside: "Senet did not stop weaving while she spoke. The cloth got noticeably tighter.",
  confession: "Forty cubits of my best linen he buried, and never paid. I worked out what that"
    + " comes to in land, and I remembered exactly that much.",
  outrage: "Find one false thread in anything that I ever made. Go on. I will wait.",
  consent: "When cloth shrinks, it shrinks all over. Otherwise it tears. Very well.",
  refusal: "I have given enough on credit in this village. Most of it is buried.",
}

const userhat = Family {
  trade: "the temple steward",
  about: "He farms for the crocodile god, and for nine relations. He believes that Kawit opens his"
    + " ditch at night, and has caught two colds watching.",
  testimony: "I want nothing for myself. But the god recalls a broad field, from deep in the"
    + " weaver's weeds to the very wall of the brewery. It was all written down, on a roll that"
    + " the god, in his wisdom, allowed to get wet.",
  aside: "I have met the god. He is seven cubits long and has never mentioned land.",
  confession: "The granary is short, and the auditor comes from Thebes at harvest. I lent the"
    + " grain out in the bad year and hadn't the heart to ask for it back. Please don't tell"
    + " anyone about the heart.",
  outrage: "I shall mention you to the god. At feeding time.",
  consent: "It was the god's own river that did it. I suppose that he can hardly complain.",
  refusal: "Temple land cannot be given away on the word of someone with a piece of string.",
}

const kawit = Family {
  trade: "the brewer",
  about: "She has five children and a debt. The drowned ferryman was her brother, and she has not"
    + " spoken to his widow since the night he went out.",
  testimony: "I never touched the steward's ditch, which anyway ran much farther up than he says."
    + " And the channel was nearly at the water. Our father left that side to my brother, and"
    + " she let him take the boat out in the dark. Write that down too.",
  aside: "Kawit never once looked toward the river. It takes some effort, from where she stands.",
  confession: "It was our father's ground. I could not bear to see her walk on it, with him not"
    + " there. I know where the channel was. We sailed reed boats in it.",
  outrage: "I water the beer, and everyone knows it. I have never watered the truth.",
  consent: "Not for her. For his boy. He has my brother's ears, poor thing.",
  refusal: "That woman has had enough from my family.",
}

// Merit is never the liar, so she has no confession, and she never refuses to share.
const merit = Family {
  trade: "the ferryman's widow",
  about: "She feeds her small son, and the families of two drowned oarsmen. She claims more land"
    + " than there is room for, and the whole village has noticed.",
  testimony: "I know what they are saying. But it was a wide field. I used to carry his dinner"
    + " from the channel to the tamarisk where he tied the boat, and it was cold when I got there."
    + " Now it is a few steps to the water, and not one tree on the bank.",
  aside: "Merit's field, as she tells it, ends well out in the Nile. A liar would have done better.",
  confession: "",
  outrage: "You too, then. I thought that someone with a rope might know better.",
  consent: "So I was not mad. Thank you. I can bear my part, if it is only my part.",
  refusal: "",
}
