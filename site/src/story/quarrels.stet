// The five old quarrels, and what the neighbors say when one is ruled on.
import ../rules/land { Boundary }
import ../rules/quarrel { Story }

// What anyone in the village could tell you. It has to suit both stories, and favor neither.
pub data Gossip { name: Text, about: Text }

// A ruling may come before any dig, so nobody speaks of one. Whoever is in the wrong is so by
// mistake, which leaves the village with just one liar.
pub data Telling {
  // After a right ruling, the one in the wrong owns up and the other answers.
  apology: Text,
  pardon: Text,
  // After a wrong one, the one in the right protests and the other triumphs.
  protest: Text,
  triumph: Text,
}

pub table gossip(boundary: Boundary) -> Gossip {
  :hedge   => hedge
  :path    => path
  :flax    => flax
  :ditch   => ditch
  :channel => channel
}

pub table telling(story: Story) -> Telling {
  :smoke_pot    => smoke_pot
  :ox_bell      => ox_bell
  :whorl        => whorl
  :letter       => letter
  :crocodile    => crocodile
  :purse        => purse
  :sluice_board => sluice_board
  :beer_jar     => beer_jar
  :tally        => tally
  :flask        => flask
}

const hedge = Gossip {
  name: "the eaten hedge",
  about: "Something ate a gap in the hedge last summer. Ipuy blamed Nakht's ox, and Nakht swore"
    + " that his oxen were under orders and would not dream of it.",
}

const smoke_pot = Telling {
  apology: "But the gap was just where I stop each day to cut a twig or two for my smoke pot, and…"
    + " Oh. Every day. It seems that I ate the hedge myself.",
  pardon: "I shall inform the ox. He has borne it like a soldier.",
  protest: "That ox has four teeth, and lives on mash. You have convicted an innocent veteran.",
  triumph: "Justice! And it was my best stretch, too, where I always cut my kindling.",
}

const ox_bell = Telling {
  apology: "He did come home one night without his bell, and with thorns in his lip. I put it down"
    + " to enemy action. I will plant the old man a new hedge.",
  pardon: "That is all that I wanted. Bring the ox, and I will put some honey on his lip.",
  protest: "I heard it chewing! I am old, child, but I know a hedge from a salad, unlike that ox.",
  triumph: "Cleared of all charges. Now, if anyone should come across a bell, he has mislaid one.",
}

const path = Gossip {
  name: "Nakht's proposal",
  about: "Nakht proposed nine years ago. By his account, Senet never answered. By hers, she sent"
    + " her answer the next day, and he ignored it.",
}

const whorl = Telling {
  apology: "She sent nothing but a clay whorl with scratches on it. It made a good halter toggle."
    + " Scratches. That was writing? Nobody taught us that in the army.",
  pardon: "For years I watched my answer go by on an ox. It says to ask me again at harvest, you"
    + " great fool.",
  protest: "I answered that man, and he hung my answer on an ox and drove it past my door. He will"
    + " not get another.",
  triumph: "Nine years without a word. All that I ever had from her was a toggle.",
}

const letter = Telling {
  apology: "I wrote it on clay, and left it among the loom weights for my sister to take. And"
    + " after that I always had one weight too many. Oh, Nakht. It never went.",
  pardon: "I have sat out longer sieges. No, do not tell me what was in it. I would sooner ask"
    + " again.",
  protest: "I stood at my gate for a month, in a clean kilt. Nothing came. I took the spear better"
    + " than I take this.",
  triumph: "I wrote it, I sealed it, and I put it down somewhere to be taken. What more could a"
    + " woman do?",
}

const flax = Gossip {
  name: "the unpaid shroud",
  about: "Senet wove a shroud for Userhat's mother, and swore that she never saw a copper for it."
    + " He insisted that he had sent the price, and was too grand to say more.",
}

const crocodile = Telling {
  apology: "All that he sent was a clay crocodile, and I threw it as far as I could. It was very"
    + " heavy. It clinked. Oh, the pompous man, the price was inside. I was wrong.",
  pardon: "One does not hand a lady bare copper. But one might, I now see, mention it.",
  protest: "Twelve rings of copper, tastefully enclosed! I shall not pay twice. Mother only died"
    + " once.",
  triumph: "Forty cubits of linen, and he thought that an ornament would do. Now everyone knows"
    + " it.",
}

const purse = Telling {
  apology: "It was marked as paid. I marked it myself, when I counted it into my purse to take"
    + " round in the morning. The purse that I then… lost. I shall pay today.",
  pardon: "Then your mother may lie easy, and I shall stop asking after her. I had grown quite"
    + " fond.",
  protest: "So he has the linen, and now the law, and I have not one copper. I hope that it"
    + " itches.",
  triumph: "Naturally. It was marked as paid, and a thing that is written down has happened.",
}

const ditch = Gossip {
  name: "the ditch opened at night",
  about: "All last year, the god's water drained away in the night. Userhat blamed the brewery,"
    + " and Kawit advised him to ask nearer home.",
}

const sluice_board = Telling {
  apology: "I watched all night, facing the brewery. I did wonder why the god was so muddy in the"
    + " mornings. I have not been latching his pen. Madam, I beg your pardon.",
  pardon: "Two colds, and the thief walking by behind you! Come in, and have something for that"
    + " cough.",
  protest: "With five children, you think that I have the strength to go out at night? The temple"
    + " can brew its own.",
  triumph: "The god will be gratified. I shall tell him when he wakes. He is always so tired in"
    + " the mornings.",
}

const beer_jar = Telling {
  apology: "I forbade the children the river, and I wanted the vats full by dawn, and I never"
    + " asked how they managed both. They were my vats, so it is my fault.",
  pardon: "Children! I was watching at quite the wrong height. Let them come by day, and shut it"
    + " after them.",
  protest: "Two colds I caught in the god's service, and I am to believe that the water left of"
    + " its own accord.",
  triumph: "There. What would I want with his ditch? My vats are full every morning. The children"
    + " see to it.",
}

const channel = Gossip {
  name: "the night the ferryman went out",
  about: "He crossed in the dark, woke nobody to say why, and drowned coming home. Kawit held that"
    + " he went on Merit's account, and Merit that it was on Kawit's.",
}

const tally = Telling {
  apology: "I cried to him that I was ruined without malt by morning. I was only crying. I never"
    + " thought that he would go. It was easier to hate you, Merit.",
  pardon: "He would have crossed for either of us. That was the trouble with him. Come and see the"
    + " boy.",
  protest: "I asked him for nothing that night but to come to bed. Now my son will grow up hearing"
    + " that I sent him.",
  triumph: "So it was her doing, and nothing to do with my malt. I thought that I would feel"
    + " better.",
}

const flask = Telling {
  apology: "The boy was hot, and I wished aloud for the healer's water, and then I slept. I never"
    + " knew that he had heard me. Oh, Kawit, and I laid it at your door.",
  pardon: "For the boy? Then I would have pushed the boat out myself. Come here, sister.",
  protest: "I asked my brother for nothing, and now I have drowned him. Take your rope off my"
    + " doorstep.",
  triumph: "Thank you. I could not have borne it otherwise. It was a bad enough night, with the"
    + " boy's fever.",
}
