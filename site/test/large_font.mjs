#!/usr/bin/env node
// A larger default font, which only the browser's own settings can give, never costs the map.
import assert from "node:assert/strict";
import { describe, test } from "node:test";
import { withTab } from "./support/chromium.mjs";
import { onEveryScreen } from "./support/screens.mjs";

const laptops = [[1100, 720], [1280, 720], [1366, 768], [1440, 900]];

function withFont(size, steps) {
  return withTab({ webkit: { webprefs: { default_font_size: size } } }, async (tab) => {
    const font = await tab.run(() => getComputedStyle(document.documentElement).fontSize);
    assert.equal(font, `${size}px`);
    await steps(tab);
  });
}

function boxOf(tab, selector) {
  return tab.run((it) => document.querySelector(it).getBoundingClientRect().toJSON(), selector);
}

// How many of the ledger's rows show, either as the page stands or once each is scrolled to.
function rowsInView(mayScroll) {
  scrollTo(0, 0);
  return [...document.querySelectorAll(".ledger tbody tr")].filter((row) => {
    if (mayScroll) row.scrollIntoView({ block: "center" });
    const { left, right, top, bottom } = row.getBoundingClientRect();
    const corners = [[left + 2, top + 2], [right - 2, bottom - 2]];
    return corners.every(([x, y]) => row.contains(document.elementFromPoint(x, y)));
  }).length;
}

for (const size of [16, 20, 24]) {
  test(`at font size ${size}, a laptop has the map, the tasks and the ledger`, () =>
    withFont(size, async (tab) => {
      await tab.click("Take up the rope");
      for (const [width, height] of laptops) {
        await tab.resize(width, height);
        const at = `at ${width} by ${height}`;
        const map = await boxOf(tab, "#map");
        assert.ok(map.width >= 340, `the map is ${map.width} wide ${at}`);
        const legend = await boxOf(tab, ".legend li:last-child");
        const nebet = await boxOf(tab, ".remark .portrait");
        assert.ok(legend.right <= nebet.left, `the legend runs into Nebet ${at}`);
        await tab.run(() => scrollBy(100, 0));
        assert.equal(await tab.run(() => scrollX), 0, `the page scrolls sideways ${at}`);
        await tab.hover("Hear Ipuy");
        assert.equal(await tab.run(rowsInView, size > 16), 6, `the ledger is out of reach ${at}`);
      }
    }));
}

// All that's wrong with how the page is laid out.
function faults() {
  const found = [];
  const map = document.querySelector("#map").getBoundingClientRect();
  if (map.width < 340) found.push(`the map is ${map.width} wide`);
  const nameOf = (node) => `"${node.textContent.slice(0, 30) || node.getAttribute("class")}"`;
  const parts = document.querySelectorAll("html, main, main *:not(svg, svg *, .sr-only)");
  for (const part of parts) {
    const isFrame = part.matches("html, button") || getComputedStyle(part).overflowX !== "visible";
    if (isFrame && part.scrollWidth > part.clientWidth) found.push(`${nameOf(part)} is too narrow`);
  }

  // Each picture and line of text, less what's been scrolled out of sight. The ending is meant to
  // pass behind its footer.
  const marks = [];
  function mark(node, { left, right, top, bottom }) {
    for (let box = node.parentElement; box !== document.body; box = box.parentElement) {
      if (getComputedStyle(box).overflowY === "visible") continue;
      const frame = box.getBoundingClientRect();
      [top, bottom] = [Math.max(top, frame.top), Math.min(bottom, frame.bottom)];
    }

    if (top < bottom) marks.push({ node, left, right, top, bottom });
  }

  scrollTo(0, 0);
  for (const picture of document.querySelectorAll("#map, .portrait")) {
    mark(picture, picture.getBoundingClientRect());
  }

  for (const part of [...parts].filter((it) => !it.closest(".ending footer"))) {
    for (const text of [...part.childNodes].filter((node) => node instanceof Text)) {
      const range = new Range();
      range.selectNode(text);

      // A line's box is taller than its letters.
      for (const { left, right, top, bottom, height } of range.getClientRects()) {
        mark(text, { left, right, top: top + height / 5, bottom: bottom - height / 5 });
      }
    }
  }

  for (const [index, one] of marks.entries()) {
    for (const other of marks.slice(0, index)) {
      const across = Math.min(one.right, other.right) - Math.max(one.left, other.left);
      const down = Math.min(one.bottom, other.bottom) - Math.max(one.top, other.top);
      if (across > 1 && down > 1) found.push(`${nameOf(one.node)} overlaps ${nameOf(other.node)}`);
    }
  }

  return found;
}

async function checkEveryScreen(tab, size) {
  // The layout is at its tightest in the smallest window that has three columns, and in the
  // smallest that also keeps the ledger in view.
  const [wide, high] = [1100, 720].map((pixels) => Math.ceil((pixels * size) / 16));
  const windows = [...laptops, [wide, 720], [wide, high], [1100, 1400], [1920, 1080]];
  await onEveryScreen(tab, async (screen) => {
    for (const [width, height] of windows) {
      await tab.resize(width, height);
      const at = `${screen} at ${width} by ${height}`;
      const found = await tab.run(faults);
      const rows = await tab.run(rowsInView, width < wide || height < high);
      assert.deepEqual({ at, found, rows }, { at, found: [], rows: 6 });
    }
  });
}

describe("every screen has its map, and nothing overlaps or spills", { concurrency: 3 }, () => {
  for (let size = 16; size <= 24; size++) {
    test(`at font size ${size}`, () => withFont(size, (tab) => checkEveryScreen(tab, size)));
  }
});
