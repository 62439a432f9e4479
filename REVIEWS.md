# Reviews

## 2027-01-08, at bcd761f

**No bug found.**

Tried, on the served page in Chromium:

- Sixty random seasons, by real clicks and rope drags, at laptop, tablet and phone sizes, against a
  separate model of the rules. The ledger after every move, the outlook, the gifts, the reckoning and
  the ending's title all agreed. They reached every ending but "A Lie Takes Root". The outlook was
  also right in the ticket's eight cases.
- Double clicks and taps, also where "Go to the harvest" opens under the finger, and a held Enter.
- Seventeen odd flood numbers, a second tab, the Back button, a browser restart, a save that was
  replaced and put back, one that was cut short, and full storage, which the page warns of.
- Eighteen window sizes from 320 to 3440 wide, dark mode, and every plate on a phone.

### For the owner to decide

All are in flood 1. Stakes are north/south, from the hedge to the channel, driven four a morning.

1. **The outlook can say that nobody looks short when five households will be.** Hear nobody, and
   stake 5/5, 10/10, 15/15, 20/20 and 25/25. It says "Nobody looks likely to go short.", and then
   lists all six as left out. At the harvest all but Merit are short, Kawit by 21 sacks. README.md
   gives this rule, but the first sentence reassures the player just before a step that can't be
   undone. Should it be said when someone couldn't be judged?
2. **It can also warn of hunger that won't come.** Stake 8/8, 18/17, 27/25, 36/37 and 48/47, hear all
   six, and prove nothing. It says "Kawit by 10 sacks, Userhat by 1 sack", taking them at their word.
   They end with 26 sacks to spare each. A player who moves a stake for them loses trust and damp.
   README.md gives this rule too.
3. **Trust gives away what the ledger shows as "?".** Hear nobody, and stake 10/9, 21/20, 32/29, 40/41
   and 59/57. Kawit's row has 35 beds, "?" for what she expects, and trust 35, of which "The size of
   their plot" is -10. A plot is worth 15, less 5 for each bed that it lacks, so she expects 40,
   which is just what hearing her shows. Should an unheard household's trust go by its memory?
4. **"The Letter of the Mud" can reward the liar.** Stakes at 10/9, 21/20, 32/29, 41/42 and 57/55 give
   Kawit four more beds, and Merit loses 20 where the river took 18. Nebet says that "no court could
   fault it". That follows the table of endings, though a liar's gain rules out "The Loss Divided".
5. **Two presses of Enter on "New flood" erase the game,** for good. The dialog does warn of it, but
   it opens with a random number ready to submit. The question before sealing opens on "Not yet".

### Blemishes

- On a phone, a plate opens scrolled down to "Put it back". At 390 by 844 that hides the top of the
  drawing, and at 844 by 390 its name too. Scrolling up shows them.
- At 320 wide, the page is 11 pixels too wide during the season.

## 2027-01-08, a second look, at 979c723

**Two bugs, both in how the page is drawn.** None was found in the rules, the figures or the saves.

### Bugs

1. **With a large font, the map shrinks or disappears.** Set Chromium's default font size to 24
   ("Very large"), open the page at 1100 by 720, and take up the rope. The map should be there and
   legible, since it's where the memories, signs and stakes are compared, and README.md gives a
   layout for that window. Instead it's a dot, the legend runs into Nebet's portrait, and the page
   scrolls sideways. One pixel narrower, the map is fine. Its width in pixels:

   | Window | Font size 16 | 20 | 24 |
   |-|-|-|-|
   | 1099 by 720 | 507 | 499 | 491 |
   | 1100 by 720 | 341 | 152 | 0 |
   | 1280 by 720 | 521 | 332 | 143 |
   | 1366 by 768 | 579 | 418 | 229 |

2. **The warning that the game isn't saved has a blank button.** Block site data in Chromium, and
   take up the rope. "Your changes couldn't be saved on this device." should have a button that reads
   "Dismiss". It's an empty cream box, with text of just the same color as its ground. It does work.

### Blemishes

- In floods 472, 1450, 4297 and 4654, the map's top edge cuts into the tamarisk's disc.
- On a phone, neither a tap nor a long press on a task that's refused shows why. With a mouse, that's
  a tooltip.

### Tried, and found right

All in Chromium, on the site that `stet build` writes, but for the first.

- In all 9,999 floods, from the rules' own figures: every sign is on its old line, any one sign tells
  the lie from a fond memory, and the lines that share the loss leave room for every plot.
- 350 sealed surveys from random floods, against a separate model of the endings, with ties for the
  largest gain and burden. The title and the household named always agreed. Seventy-five were "A Lie
  Takes Root", which the last review's seasons missed, reached by both of its rows in README.md.
- The map of some 300 floods, with the widest and most slanted losses among them. Each sign was in its
  place, and no memory's name was covered by a sign or another name.
- Twelve games played in two earlier builds (70fe380 and b071272), and reopened in this one. Beds,
  damp, trust, harvests and the calendar were the same.
- A whole season by keyboard alone, the controls' names for a screen reader, forced colors, an Arabic
  locale, and the longest daybook on a processor slowed six times.
- Drags of the rope that end off the map, off the window or on a sign, or that meet a right click,
  Escape or a second finger. The rope never stuck to the pointer.
- Playing on with storage blocked, and a browser that was killed four seconds after a move, which
  lost nothing.

The five questions above are still open.
