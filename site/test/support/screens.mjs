// Every screen of the game but its dialogs, each as full as it gets. Flood 1's truth is in
// src/rules/move_helpers.tests.
const oldLines = {
  hedge: [10, 9],
  path: [21, 20],
  flax: [32, 29],
  ditch: [42, 43],
  channel: [56, 54],
};

const stakes = Object.entries(oldLines).flatMap(([line, [north, south]]) => [
  { stake: [line, "north", north] },
  { stake: [line, "south", south] },
]);

const hearings = ["ipuy", "nakht", "senet", "userhat", "kawit", "merit"].map((hear) => ({ hear }));
const proofs = Object.keys(oldLines).map((measure) => ({ measure }));
const peace = [{ dig: "channel" }, { rule: ["channel", "riverward"] }];

function fourAMorning(tasks) {
  return tasks.flatMap((work, index) => (index % 4 === 3 ? [{ work }, "wait"] : [{ work }]));
}

const season = [
  ...fourAMorning([...stakes, ...hearings]),
  ...Array(4).fill("wait"),
  ...fourAMorning([...proofs, ...peace]),
];

// Begins at the prologue, and calls `look` with the name of each screen while it shows.
export async function onEveryScreen(tab, look) {
  await look("the prologue");
  await tab.click("Take up the rope");
  await look("the first morning");
  await tab.resumeAfter(season);
  for (const work of ["Hear", "Measure", "Stake", "Quarrels", "Daybook"]) {
    await tab.click(work);
    await look(`the ${work} tab`);
  }

  await tab.resumeAfter([...season, "seal"]);
  await look("the ending");
}
