# What the Mud Remembers

A story game about restoring field boundaries after the Nile flood. Six households remember their
fields generously, and one of them is lying. You carry the knotted rope, and Nebet the naturalist
draws whatever comes up through the silt.

It's a page of HTML and SVG, written in Stet. Stet's pages are experimental, and this one has been
tried only in Chromium.

    stet run --watch    # serves the page, and prints its address
    stet test --scripts # needs Node 22.15 or later, and Chromium
    stet prove

## Playing

There are twelve mornings, with four tasks in each.

- **Hear** a household, and its memory goes on the map, tagged with its name. Then you may call it a
  lie, or, once you know what the river took, ask them to bear a part of the loss.
- **Measure** the signs on a boundary. One tests a memory, and two prove the old line.
- **Stake** each boundary at both dikes. Drag the rope or use the sliders, which costs nothing.
- **Wait**, and more signs come up while the soil dries. Click a plate to read it.
- **Dig** along a proved line, once, for an object that shows who's in the wrong in its quarrel. Any
  sown plot beside that line is sown again that morning, at no cost in trust.
- **Rule** against one of two neighbors, once both are heard, and for good. You needn't have dug.

The ledger shows a household's need as "?" until it's heard, and then as its own word, such as "says
96". That's 2.4 sacks for each bed that it expects, before any that it agreed to give up. The true
need shows once each of its boundaries is proved (and, for Merit, the loss is known), or the season
is over. A harvest is marked short only if it's below the need shown, but the true need decides
who's fed, after any gifts.

Seal the survey when all ten stakes are in, and you get one of eight endings. The game is saved in
the browser. **New flood** starts any of 9,999 villages by its number. It asks first, with the focus
on "Stay here", so a second Enter only closes the question.

A double click spends only one task or morning. All tabs play the same game, and if one is behind
another, a press there only brings it up to date.

## The quarrels

Each boundary has one: the eaten hedge, Nakht's proposal, the unpaid shroud, the ditch opened at
night, and the night the ferryman went out. Each has two stories, one with either neighbor in the
wrong, and the flood's number picks between them, whoever the liar is. Each story has its own
object, which becomes the next plate when it's dug up, so a flood has sixteen plates.

| A ruling that's | Trust of the one ruled for | Of the one ruled against | Leaves the two |
|-|-|-|-|
| Right | +10 | -15 | At peace |
| Wrong | +10 | -25 | Embittered |

Those points count when you ask for beds, but an agreement that's been made stands. Trust
doesn't sway Merit, who always agrees, or the liar, who agrees only once caught.

When the season is over, sacks can cross any unbroken run of boundaries that are at peace. From
Merit up to Ipuy, each household that's below its true need, with a plot or without, takes what it
lacks from those that it can reach. The nearest gives first, and of two equally near, the one toward
the desert. A giver parts only with sacks above its own true need. Who's fed and who's marked short
then go by the sacks after giving. The ledger's forecasts leave gifts out, and gifts never change
which ending you get. In the final ledger, "62 + 19 = 81 / 81" is a household that grew 62, got 19
and needs 81.

## The outlook

"Seal the survey" and "End the season" both ask first, and the question has an outlook. It counts
the sacks that would cross boundaries at peace, given in the harvest's order, and a household with
no plot grows nothing. Opening it and answering "Not yet" costs nothing and changes nothing.

    Likely to go short: Userhat by 15 sacks.
    Likely to be fed by neighbors: Merit.

The first sentence names all who'd be short after the giving, helped or not. Exactly enough isn't
short. If it has nobody to name and has judged all six, it says "Nobody looks likely to go short."
If it has nobody to name but has left anyone out, it says "You haven't heard enough to tell whether
anyone will go short." The second names those who'd have enough only thanks to gifts, if there are
any. Names run from Merit up to Ipuy.

The question is free, so it mustn't give away a need that the ledger holds back. It goes by the
needs that the ledger shows, and says where those may not be the true ones:

| The ledger shows | The outlook |
|-|-|
| The true need | Uses it. With all six known, the outlook is just what the harvest will be |
| "says 96" | Uses that, for giving and for taking, and lists the household as taken at its word |
| "?", with a plot | Can't judge the household, and lists it as left out |
| "?", with no plot | Names it as short "by an unknown amount". It grows nothing, and nobody who's unheard is at peace with a neighbor |

## Windows, fonts and colors

In a window of 1100 by 720 or more, with the browser's default font size at 16, the whole ledger
stays in view. What's above it scrolls if it has to, as the ending usually does.

Above size 16 you may have to scroll down to the ledger, since the window that keeps it in view
grows with the font: 1375 by 900 at size 20, and 1650 by 1080 at size 24. In a narrower one, the
plates go below the map. Up to size 24, in any window of 1100 by 720 or more, the map is at least
340 pixels wide, nothing overlaps and nothing scrolls sideways. That's tested at each size, on every
screen but the dialogs, in eight windows.

On a phone, the plates are a low strip just below the map. A plate, like any dialog, opens at its
top in any window, and Tab goes to "Put it back". A question's answers stay in view while its words
scroll.

If the browser won't save the game, a warning says so, and you can dismiss it and play on. It's
tested that the words on its button, and on every other that can be pressed, have a contrast of at
least 4.5 to 1.

## The rules that it keeps

The proofs cover the game's rules, in site/src/rules, one sentence of the outlook, and one thing
about the page: that it asks before it ends the season. Two things are only tested, for every rule
below. One is that the page shows what the rules say, and saves the right moves to the right game.
The other is that the game keeps correct track of who's been heard, who's agreed to share, and
whether the loss is known.

| Rule | Proved | Only tested |
|-|-|-|
| The seed fixes the old boundaries before play | A new or a replayed game has its seed's old lines, memories, liar and signs, and no move changes them. A replay makes each move once, in order | Each of the 9,999 floods is what it has always been, and an old save still loads |
| Nature never lies | Every find is exactly on its old line. A boundary's two signs are at least four tenths of its length apart | Where the map draws all eleven signs: on each morning of flood 1, and at the harvest of four other floods |
| The mud gives its evidence slowly | Each sign shows once, from its own morning and not before, and stays. One shows on the first morning, and all by the ninth. Only sounding the river brings one forward, and that's the old bank's. A line counts as proved only if it was measured with both signs up | That such a measuring does prove it, that a plate keeps its numeral, and that the page holds back the old lines until they're proved |
| The ledger's needs keep the mud's secrets | A need shows as "?", as the household's word or as the truth, just when "Playing" says. Until the season is over, neither a need nor a mark of falling short gives away an old line or a memory that you haven't learned | The beds that a household expects, and which harvests are marked short |
| People may lie | An honest memory of a boundary is 1 to 3 knots out, and the one lie is 5 or 6, always in the teller's favor. A household that's unheard can be heard whenever a task is left. The liar confesses when challenged, nobody else does, and Merit is never the liar | That one measured sign tells the lie from a fond memory, and that each memory on the map is edged in ink, with a name that no sign or other name covers |
| The land adds up | Plots and unclaimed ground equal the land there is, which never changes. Stakes stay in order, with at least five knots for each plot. A new stake is accepted exactly when the season is on, a task is left and there's that room. Each knot that a stake is off its old line hands one bed to a neighbor | The formula for an area, and the forecast for ground that isn't staked |
| Someone honest must get less | Wherever the stakes go, a household other than the liar's has less than it had. The lost strip was all Merit's | The reckoning that names the losers |
| The ending follows from the stakes | A stake stays where it was last driven. Each ending comes exactly when the table below says. Fair shares are at least two beds each, and add up to the loss | The exact size of each fair share, and which words go with which ending. Every ending is reached in every flood, but for "The Price of a Story" in 522 of them |
| What's dug up never lies | A dig and a ruling both go by the one story that the seed gives that boundary. With a task left in the season, you can dig exactly when the line is proved and undug, and rule exactly when both neighbors are heard and the quarrel is open. A ruling against the one in the wrong makes peace, the other embitters, and nothing else changes how a quarrel stands | That each story has its own drawing and note, that either neighbor is in the wrong about as often, that each flood keeps its stories, and the points of trust. That a note leaves no doubt has only been read |
| A quarrel keeps its secret | Only a quarrel's own dig or ruling puts its story in the daybook. No object is among the plates unless it's been dug up. Whether a dig or a ruling is accepted doesn't depend on who's in the wrong | That no sentence, and nothing in the Quarrels tab, goes with just one story before then. The function that picks the story is private to rules/game.stet, so the views have only the daybook to go by |
| Giving does no harm | The sacks after giving add up to the sacks grown. No gift crosses a boundary that isn't at peace, or comes before the season is over. No giver is left short, nobody who's short loses a sack, and nobody gets more than they lack. Nobody stays short within reach of a spare sack | Who takes first and who gives first, against a model that carries one sack at a time, and what the ledger and the ending say of it |
| The outlook is exact once all six true needs show | If you seal then, each household fares just as it says. At any time, it counts no gift across a boundary that isn't at peace, a shortfall is the need shown less the harvest and gifts, and it gives away no old line or memory that you haven't learned | Which gifts it counts before all six show, that nobody whom it judged fares worse than it said, and that "an unknown amount" is a real shortfall. Its other sentences, that they fit a phone, and that "Not yet" changes nothing |
| The outlook gives no false comfort | It says "Nobody looks likely to go short." exactly when it has judged all six households and none looks short | That nobody then goes short if you seal, and what it says instead |
| No game is washed away unasked | | That Enter or Space, pressed over and over on any button, never erases a game or ends its season, and that a tab that's behind erases nothing |
| The words are true of the game as played | | In 1,500 shuffled seasons, that each sentence about sowing, stakes, proof, the tree, a grudge, having enough or who said what is true when it's shown, and that no entry in the daybook changes afterward. The test finds those sentences by their words, and the rest have only been read |
| The soil dries | Every field is drier each morning than the last. A plot yields four sacks a bed, times the damp at sowing, and a household with no plot harvests nothing | Which morning a plot counts as sown, also after a dig, and who counts as fed |
| Time is short | There are twelve mornings of four tasks, and only waiting turns the calendar. A refused move changes nothing, and nor does any move once the season is over. The page asks you before it seals the survey or ends the twelfth morning | Which other tasks are refused, that a double click counts once, and that a tab changes only the game that it shows |

Not everything keeps the mud's secrets. A household's trust goes by the beds that it expects, even
before it's heard, and the beds that you ask it to give up go by its true old field.

The ending is the first of these that fits. Gains and losses are counted from a household's old
field. Its fair share of the loss is two beds, plus a part of the rest that goes by that field's
size. A tie goes to the household nearest the desert.

| Ending | The stakes | Also proved of it |
|-|-|-|
| The Year of Sedge | A stake is missing | Some ground is unclaimed |
| The Letter of the Mud | Every stake is within a knot of the truth | Merit bears the loss, but for two beds at most |
| A Lie Takes Root | The largest gain is five beds or more, and is the liar's, and both stakes of the line that they lied about are at least two knots from the truth, on the lie's side | |
| A Friend with a Rope | The largest gain is five beds or more, whoever has it | |
| A Lie Takes Root | Nobody loses more than three beds beyond a fair share, but the liar is a bed or more ahead, and both stakes follow the lie as above | It names the liar, whoever gained most |
| A Friend with a Rope | The same, but the stakes don't both follow the lie | It names the liar, whoever gained most |
| The Loss Divided | Nobody loses more than three beds beyond a fair share | The liar has no more beds than before the flood. No two households bear the whole loss, and Merit is spared at least seven beds of it |
| The Price of a Story | The liar loses most beyond a fair share | They lose at least six beds, but less than the river took |
| Downhill, Like Water | Merit loses most beyond a fair share | She loses at least six beds |
| The Flood Moves Inland | Someone else loses most beyond a fair share | They lose at least six beds |

It's also proved that nothing panics in growing a village, in replaying any moves, even forged ones,
or in working out the unclaimed ground, trust, a harvest, the honest losers or the ending. That the
giving, the outlook, the plates, the story and the views don't panic is only tested. A seed's range
is checked at run time, as it's typed or read from a save. The proof that the page asks first
rests on Stet's experimental model of a page.

Trust is proved to stay between 0 and 100, but how it's earned is only tested. So is the game's
balance: a careful scripted player feeds all six households and wins their trust in every flood. It
stakes the lines that share the loss, but in floods 4864 and 9940 Nakht needs one bed more.

## Choices that the brief left open

- The ending depends on the stakes alone. Each family's last lines also depend on its harvest and
  its trust.
- The river always takes its strip from Merit, who is never the liar. It takes more than the liar
  could give up, so punishing the liar can't settle it.
- A flood needn't offer all eight endings. In 522, the liar's field is too small to lose well over a
  fair share.
- Two knots at each dike is enough for a lie to take root, though the lie is five or six. By the
  river there may be room for no more.
- Moving a stake costs a task and a little trust, and both neighbors have to sow again.
- Whoever is in the wrong in a quarrel is so by mistake, so there's still just one liar.
- A line can still be dug after its ruling. A quarrel that's left open keeps its secret even in the
  ending, so the flood can be played again.
- A save is a seed and a list of moves. Changing how a seed grows into a village would change saved
  games, so rules/floods.tests pins every flood.

## The code

In site/src, rules/ has the game, story/ its words, art/ its drawings, map/ the map and views/ the
rest of the page. The state is in season.stet, rope.stet and desk.stet.

It uses Stet's look, data table, dialogs, tabs, popover, tooltips and icons. It leaves out
extra/zoomable, because a drag on the map has to move the rope and the map always fits the width;
toasts, because Nebet's remarks should stay until they've been read; and shortcuts, because a stray
key shouldn't spend a task. The page is always light, since it's meant to be papyrus.

The scripts in site/test start Chromium themselves, for the settings that a page test can't change.
