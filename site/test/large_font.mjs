#!/usr/bin/env node
// A larger default font, which only the browser's own settings can give, never costs the map.
import assert from "node:assert/strict";
import { test } from "node:test";
import { withTab } from "./support/chromium.mjs";

const laptops = [[1100, 720], [1280, 720], [1366, 768], [1440, 900]];

function withFont(size, steps) {
  return withTab({ webkit: { webprefs: { default_font_size: size } } }, async (tab) => {
    assert.equal(await tab.run(() => getComputedStyle(document.documentElement).fontSize), `${size}px`);
    await steps(tab);
  });
}

function boxOf(tab, selector) {
  return tab.run((it) => document.querySelector(it).getBoundingClientRect().toJSON(), selector);
}

// How many of the ledger's rows show, either as the page stands or once each is scrolled to.
function rowsInView(mayScroll) {
  scrollTo(0, 0);
  return [...document.querySelectorAll(".ledger tbody tr")].filter((row) => {
    if (mayScroll) row.scrollIntoView({ block: "center" });
    const { left, right, top, bottom } = row.getBoundingClientRect();
    const corners = [[left + 2, top + 2], [right - 2, bottom - 2]];
    return corners.every(([x, y]) => row.contains(document.elementFromPoint(x, y)));
  }).length;
}

for (const size of [16, 20, 24]) {
  test(`at font size ${size}, a laptop has the map, the tasks and the ledger`, () =>
    withFont(size, async (tab) => {
      await tab.click("Take up the rope");
      for (const [width, height] of laptops) {
        await tab.resize(width, height);
        const at = `at ${width} by ${height}`;
        const map = await boxOf(tab, "#map");
        assert.ok(map.width >= 340, `the map is ${map.width} wide ${at}`);
        const legend = await boxOf(tab, ".legend li:last-child");
        const nebet = await boxOf(tab, ".remark .portrait");
        assert.ok(legend.right <= nebet.left, `the legend runs into Nebet ${at}`);
        assert.equal(await tab.run(() => (scrollBy(100, 0), scrollX)), 0, `it scrolls sideways ${at}`);
        await tab.hover("Hear Ipuy");
        assert.equal(await tab.run(rowsInView, size > 16), 6, `the ledger is out of reach ${at}`);
      }
    }));
}
