# What the Mud Remembers

This is a story game about restoring field boundaries after the Nile flood. Six households remember
their fields generously, and one of them is lying. You carry the knotted rope, and Nebet the
naturalist draws whatever comes up through the silt. The river has taken a strip of land, so
wherever you drive your stakes, someone honest must get less.

It's a page of HTML and SVG, written in Stet.

## Starting and playing

You need Stet and Node 22.15 or later. This serves the page, and prints the address to open:

    stet run --watch

Each morning you spend a few tasks on hearing people, measuring signs and driving stakes, and then
wait for the mud to show more. The ledger shows each household's land, trust and likely harvest.
When all ten stakes are in, you seal the survey and get one of eight endings.

Here's a short game of flood 1, which is where a first visit begins.

1. Press **Take up the rope**, and then **Hear Ipuy**. The page says "Remembers 23 beds."
2. In the Measure tab, press **Wade out**. It says "The river has taken 18 beds."
3. In the Stake tab, the rope is on the thorn hedge. Set both sliders to 8, and press **Drive the
   north stake** and **Drive the south stake**. That makes four tasks, so press **Wait for
   tomorrow**.
4. Choose the cattle path, and stake it at 18 north and 17 south. Stake the flax edge at 27 and 25,
   and wait for tomorrow again.
5. Stake the temple ditch at 36 and 38, and the old channel at 48 and 47.
6. Press **Seal the survey**, and then **Go to the harvest**. The ending is "The Loss Divided", and
   nobody goes short. It says "The river took 18 beds. The liar was Kawit."

That game knew where to put its stakes. In another flood, you'll have to find out.

## The rules

### The flood

There are 9,999 floods. A flood's number fixes its old lines, memories, liar, signs and quarrels
before play, and no move changes them.

The six fields run from Ipuy's by the desert to Merit's by the river, between a north dike and a
south dike. Distances are in knots and areas are in beds. The river always takes its strip from
Merit, who is never the liar. It takes more than the liar could give up, so punishing the liar can't
settle it.

### Mornings

There are twelve mornings, with four tasks in each, and only waiting turns the calendar. It costs a
task to hear, call a lie, ask for beds, measure, wade out, drive a stake, dig or rule. A refused
move changes nothing, and nor does any move once the season is over.

The season ends when you seal the survey or end the twelfth morning, and the page asks before
either. Nebet's daybook records what happens. Its words are true of the game as played, and an entry
never changes afterward.

### Memories and trust

You can **hear** each household once, which puts its memory on the map, edged in ink and tagged with
its name. A memory always favors its teller. An honest one is 1 to 3 knots out, and the one lie is 5
or 6.

Once you've heard a household, you may **call it a lie**. The liar confesses, and nobody else does.
Once you also know what the river took, you may **ask** the household to give up its fair share of
the loss. That's two beds, plus a part of the rest that goes by the size of its old field.

Trust runs from 0 to 100, and a household agrees if it has 60 or more. It doesn't sway Merit, who
always agrees, or the liar, who agrees only once caught. An agreement stands even if trust falls
later.

### Signs and plates

Each boundary has two signs, at least four tenths of its length apart, and a tamarisk marks the old
bank. Nature never lies, so all eleven are exactly on their old lines. Each comes up on its own
morning, and stays. One shows on the first morning, and all show by the ninth. **Wading out** finds
the tamarisk at once, and nothing else brings a sign forward.

You can **measure** the signs that are showing on a boundary. One measured sign tells the lie from a
fond memory. Measuring with both signs up proves the old line, which the map holds back until then,
or until the harvest.

Each sign and each object that's dug up becomes the next plate, so a flood has sixteen. A plate
keeps its numeral, and you click it to read it.

### Stakes

Each boundary needs a **stake** at both dikes. Laying the rope, by dragging it or with the sliders,
costs nothing. Stakes must stay in order, with at least five knots for each plot. Each knot that a
stake is off its old line hands one bed to a neighbor, and the plots and the unclaimed ground always
add up to the land there is.

A stake stays where it was last driven. Moving it costs a little trust, and both neighbors have to
sow again.

### Harvests and needs

Every field is drier each morning than the last. A plot is sown when its last stake goes in, and
yields four sacks a bed, times the damp at sowing. A household with no plot harvests nothing, though
until the season ends the ledger forecasts an even part of the unclaimed ground for it.

A household needs 2.4 sacks for each bed of its old field, but the ledger shows only what you've
learned.

- It shows "?" until the household is heard.
- Then it shows the household's own word, such as "says 96". That goes by the beds that it expects,
  before any that it agreed to give up.
- It shows the true need once each of the household's boundaries is proved (and, for Merit, the loss
  is known), or the season is over.

A harvest is marked short only if it's below the need shown. Who's fed goes by the true need, after
any gifts. Exactly enough is never short.

### Quarrels

Each boundary has a quarrel: the eaten hedge, Nakht's proposal, the unpaid shroud, the ditch opened
at night, and the night the ferryman went out. Each has two stories, one with either neighbor in the
wrong, and the two are about equally likely, whoever the liar is. Whoever is in the wrong is so by
mistake, so there's still just one liar.

You can **dig** once along a proved line, even after its ruling. That turns up the true story's own
object, which shows who's in the wrong. Any sown plot beside the line is sown again that morning, at
no cost in trust.

You can **rule** against either neighbor once both are heard, whether or not you've dug. A ruling is
for good, and the one that you rule for gains 10 trust. If you're right, the other loses 15, and the
two are at peace. If you're wrong, the other loses 25, and they're embittered.

Nothing but its own dig or ruling gives a quarrel's story away. One that's left open keeps its
secret even in the ending, so the flood can be played again.

### Gifts

When the season is over, sacks can cross any unbroken run of boundaries that are at peace. From
Merit up to Ipuy, each household that's below its true need, with a plot or without, takes what it
lacks from those that it can reach. The nearest gives first, and of two equally near, the one toward
the desert does. A giver parts only with sacks above its own true need.

The ledger's forecasts leave gifts out. In the final ledger, "62 + 19 = 81 / 81" is a household that
grew 62, got 19 and needs 81.

### The outlook

The question that comes before the season ends says how the harvest looks, counting the gifts.
Opening it and answering "Not yet" costs nothing and changes nothing.

    Likely to go short: Userhat by 15 sacks.
    Likely to be fed by neighbors: Merit.

The first sentence names all who'd be short after the giving, helped or not. If it has nobody to
name and has judged all six, it says "Nobody looks likely to go short." If it has nobody to name but
has left anyone out, it says "You haven't heard enough to tell whether anyone will go short." The
second names those who'd have enough only thanks to gifts, if there are any. Names run from Merit up
to Ipuy.

Since the question is free, it goes only by the needs that the ledger shows.

- It uses a true need as it is. With all six known, the outlook is just what the harvest will be.
- It uses a household's own word for both giving and taking, and lists it as taken at its word.
- It can't judge a household that has a plot and an unknown need, and lists it as left out.
- It names one with no plot and an unknown need as short "by an unknown amount". No gift can reach
  it, since nobody who's unheard is at peace with a neighbor.

### Endings

The ending depends on the stakes alone, so gifts never change it. Each family's last lines also
depend on its harvest and its trust, and Nakht's on how his proposal's quarrel stands.

Gains and losses are counted from a household's old field, and a tie goes to the household nearest
the desert. A household's *burden* is what it loses beyond its fair share. The household with the
largest gain is *favored* if that's five beds or more. Failing that, the liar is favored if they're
even one bed ahead and no burden is over three beds, whoever gained most.

You get the first ending that fits.

| Ending | When it comes |
|-|-|
| The Year of Sedge | A stake is missing. |
| The Letter of the Mud | Every stake is within a knot of the truth. |
| A Lie Takes Root | The liar is favored, and both stakes of the line that they lied about are two knots or more toward the lie. |
| A Friend with a Rope | Anyone is favored, and the tale names them. |
| The Loss Divided | No burden is over three beds. |
| The Price of a Story | The liar has the largest burden. |
| Downhill, Like Water | Merit has the largest burden. |
| The Flood Moves Inland | Someone else has the largest burden. |

Two knots is enough for a lie to take root because by the river there may be room for no more. Every
flood offers every ending, except that in 522 the liar's field is too small for "The Price of a
Story".

### Saving

The game is saved in the browser, as a flood's number and a list of moves. If the browser won't save
it, a warning says so, and you can dismiss that and play on. All tabs play the same game, and if one
is behind another, a press there only brings it up to date.

**New flood** starts any flood by its number. It asks first, with the focus on "Stay here", so a
second Enter only closes the question. No repeated key erases a game or ends its season, and a
double click spends only one task or morning.

### Windows, fonts and colors

In a window of 1100 by 720 or more, with the browser's default font size at 16, the whole ledger
stays in view. What's above it scrolls if it has to, as the ending usually does.

The window that this needs grows with the font, to 1375 by 900 at size 20 and 1650 by 1080 at size
24. In a smaller one you may have to scroll down to the ledger, and in a narrower one the plates go
below the map. Up to size 24, in any window of 1100 by 720 or more, the map is at least 340 pixels
wide, nothing overlaps and nothing scrolls sideways.

On a phone, the plates are a low strip just below the map. A plate, like any dialog, opens at its
top in any window, and Tab goes to "Put it back". A question's answers stay in view while its words
scroll.

The page is always light, since it's meant to be papyrus. The words on every button that can be
pressed have a contrast of at least 4.5 to 1.

## What's proved, and what's only tested

    stet prove
    stet test --scripts    # This needs Chromium too.

### Proved

These hold for every flood and every list of moves.

- **The flood.** A new or replayed game has its number's old lines, memories, liar and signs, and no
  move changes them. A replay makes each move once, in order. The lost strip was all Merit's.
- **Mornings.** Tasks and mornings are spent as the rules say, and a refused or late move changes
  nothing. Hearing, a new stake, a dig and a ruling are accepted exactly when the rules allow them.
- **Memories.** Every memory is out by as much as the rules say, and in its teller's favor. The liar
  confesses when challenged, nobody else does, and the liar is never Merit. Trust stays in its
  range.
- **Signs.** Each is on its old line, far enough from its fellow, and shows once, just when the
  rules say. A line counts as proved only if it was measured with both signs up.
- **Stakes.** They stay where they were driven, in order and with room for each plot. The land never
  changes and always adds up, and each knot hands over one bed. Wherever they go, a household other
  than the liar's has less than it had.
- **Harvests.** The soil dries every morning, a plot yields what the rules say, and a household
  without one grows nothing. A household counts as fed exactly when its sacks after
  giving meet its true need.
- **Needs.** Each shows as "?", a word or the truth just when it should. Until the season is over,
  no need, mark of falling short or outlook gives away an old line or a memory that you haven't
  learned.
- **Quarrels.** A dig and a ruling both go by the flood's one true story, and only they put it in
  the daybook. Whether they're accepted doesn't depend on that story. A right ruling makes peace, a
  wrong one embitters, and nothing else changes a quarrel. No object is on a plate unless it was dug
  up.
- **Gifts.** No sack is made or lost, crosses a boundary that isn't at peace, or moves before the
  season is over. No giver is left short, nobody who's short loses a sack, and nobody gets more than
  they lack. Nobody stays short within reach of a spare sack.
- **The outlook.** It counts no gift across a boundary that isn't at peace, and a shortfall is the
  need shown less the harvest and gifts. Once all six true needs show, sealing brings just what it
  says. It says "Nobody looks likely to go short." exactly when it should.
- **Endings.** Each comes exactly when the table says. Fair shares are at least two beds each, and
  add up to the loss. What the tales say of the land is true:
  - "The Year of Sedge" leaves some ground unclaimed.
  - In "The Letter of the Mud", Merit bears the loss, but for two beds at most.
  - In "The Loss Divided", the liar gains nothing, no two households bear the whole loss, and Merit
    is spared at least seven beds of it.
  - In the last three, whoever has the largest burden loses at least six beds. If that's the liar,
    it's still less than the river took.
- **Asking first.** The page asks before it ends the season. This proof rests on Stet's experimental
  model of a page.
- **Panics.** Nothing panics in growing a village or replaying any moves, even forged ones. Nor does
  it in working out the unclaimed ground, trust, a harvest, a forecast, the honest losers or the
  ending.

A flood's number is checked at run time, as it's typed or read from a save.

### Only tested

Two things are only tested for every rule. One is that the page shows what the rules say, and saves
the right moves to the right game. The other is that the game keeps correct track of who's been
heard, who's agreed to share, and whether the loss is known. So are these:

- **The flood.** Each of the 9,999 is what it has always been, and an old save still loads.
- **Mornings.** The other tasks are refused when they should be, and a double click counts once.
- **Memories.** Trust is earned, and beds are expected, as they should be. Each fair share has the
  right size. No sign or other name covers a memory's name.
- **Signs.** One measured sign tells the lie, two prove the line, and a plate keeps its numeral. The
  map draws all eleven in their places, on each morning of flood 1 and at the harvest of four
  others.
- **Stakes and harvests.** Areas, forecasts and the morning of sowing are right, also after a dig.
  So are the marks of falling short, and the reckoning that names the losers.
- **Quarrels.** Each story has its own drawing and note, and comes up about as often as the other.
  Before a dig or a ruling, no sentence and nothing in the Quarrels tab goes with just one story.
- **Gifts.** The order of taking and giving agrees with a model that carries one sack at a time.
- **The outlook.** Before all six true needs show, it counts the right gifts, and nobody whom it
  judged fares worse than it said. Nobody goes short after it has reassured, and "an unknown amount"
  is a real shortfall. Its other sentences are right and fit a phone, and "Not yet" changes nothing.
- **Endings.** Each has its own words, and can be reached in every flood that offers it.
- **Balance.** In every flood, a careful scripted player feeds all six households and wins their
  trust. It stakes the lines that share the loss, but in floods 4864 and 9940 Nakht needs one bed
  more.
- **The words.** In 1,500 shuffled seasons, each sentence about sowing, stakes, proof, the tree, a
  grudge, having enough or who said what is true when it's shown, and no entry changes afterward.
- **The page.** The rules for saving, windows, fonts and colors hold, and the example above runs as
  shown. Each font size from 16 to 24 is tried in eight windows, on every screen but the dialogs.
- **Panics.** The giving, the outlook, the plates, the story and the views don't panic.

The test of the words finds its sentences by what they mention, and the rest have only been read.
That an object's note leaves no doubt has only been read, too.

## Known limits

- Stet's pages are experimental, and this one has been tried only in Chromium.
- The page is too wide for a window of 320 pixels.
- A tap on a refused task gives no reason. With a mouse, a tooltip does.
- In a few floods, the map's edge cuts the tamarisk's disc.
- Plain text ignores a larger default font.
- At font size 24, the season can begin with the map scrolled out of view.
- Two figures give a little away. A household's trust goes by the beds that it expects even before
  it's heard, and the beds that you ask it to give up go by its true old field.

## The code

In site/src, rules/ has the game, story/ its words, art/ its drawings, map/ the map and views/ the
rest of the page. The state is in season.stet, rope.stet and desk.stet. AGENTS.md says where the
tests go.

Start with rules/game.stet, whose parts are in rules/game/. The function that picks a quarrel's
story is private to that module, so the views have only the daybook to go by. Changing how a number
grows into a flood would change saved games, so rules/floods.tests pins every one.

The page uses Stet's look, data table, dialogs, tabs, popover, tooltips and icons. It leaves out
extra/zoomable, because a drag on the map has to move the rope and the map always fits the width. It
leaves out toasts, because Nebet's remarks should stay until they've been read, and shortcuts,
because a stray key shouldn't spend a task.
