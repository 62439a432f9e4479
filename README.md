# What the Mud Remembers

A story game about restoring field boundaries after the Nile flood. Six households remember their
fields generously, and one of them is lying. You carry the knotted rope, and Nebet the naturalist
draws whatever comes up through the silt.

It's a page of HTML and SVG, written in Stet. Stet's pages are experimental, and this one has been
tried only in Chromium.

    stet run --watch    # serves the page, and prints its address
    stet test           # needs Node 22.15 or later, and Chromium
    stet prove

## Playing

There are twelve mornings, with four tasks in each.

- **Hear** a household, and its memory goes on the map. Then you may call it a lie, or, once you
  know what the river took, ask them to bear a part of the loss.
- **Measure** the signs on a boundary. One tests a memory, and two prove the old line.
- **Stake** each boundary at both dikes. Drag the rope or use the sliders, which costs nothing.
- **Wait**, and more signs come up while the soil dries. Click a plate to read it.

Seal the survey when all ten stakes are in, and you get one of eight endings. The game is saved in
the browser. **New flood** starts any of 9,999 villages by its number.

## The rules that it keeps

The proofs are of the code in site/src/rules, and cover calls that return. That nothing panics, and
that the page shows what the rules say, is only tested.

| Rule | Proved | Only tested |
|-|-|-|
| The seed fixes the old boundaries before play | No move changes the old lines, the memories, the liar or where the signs stand | A seed gives the same village each time |
| Nature never lies | Every find is exactly on its old line | Each boundary gets two signs, far enough apart to fix it |
| People may | | In all 9,999 floods, an honest memory of a boundary is 1 to 3 knots out, and the one lie is 5 or 6 |
| The land adds up | Plots and unclaimed ground equal the land there is, which never changes. Stakes stay in order, with at least five knots for each plot | The formula for an area, and that a stake with room is accepted |
| Someone honest must get less | Wherever the stakes go, a household other than the liar's has less than it had | The lost strip shows itself by the ninth morning |
| The ending follows from the stakes | A stake stays where it was last driven. The unsown ending comes exactly when a plot is missing, and the old-lines ending exactly when every stake is within a knot of the truth. Each of the others comes only if the stakes give the gain, the burden or the sharing that it's named for | What a fair share is, which ending wins when several fit, and that each can be reached |
| The soil dries | Every field is drier each morning than the last. A household with no plot harvests nothing | Which morning a plot counts as sown |

How trust is earned is only tested. So is the game's balance: a careful scripted player feeds all
six households and wins their trust in each of the first hundred floods.

## Choices that the brief left open

- The ending depends on the stakes alone. Each family's last lines also depend on its harvest and
  its trust.
- The river always takes its strip from Merit, who is never the liar. It takes more than the liar
  could give up, so punishing the liar can't settle it.
- Moving a stake costs a task and a little trust, and both neighbors have to sow again.
- A save is a seed and a list of moves. Changing how a seed grows into a village would change saved
  games, so a test pins flood 1.

## The code

In site/src, rules/ has the game, story/ its words, art/ its drawings, map/ the map and views/ the
rest of the page. The state is in season.stet, rope.stet and desk.stet.

It uses Stet's look, data table, dialogs, tabs, popover, tooltips and icons. It leaves out
extra/zoomable, because a drag on the map has to move the rope and the whole map is always in view;
toasts, because Nebet's remarks should stay until they've been read; and shortcuts, because a stray
key shouldn't spend a task. The page is always light, since it's meant to be papyrus.
