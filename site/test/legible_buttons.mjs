#!/usr/bin/env node
// A button's words stand out from its ground, by the colors that Chromium gives them.
import assert from "node:assert/strict";
import { describe, test } from "node:test";
import { withTab } from "./support/chromium.mjs";
import { onEveryScreen } from "./support/screens.mjs";

const siteDataBlocked = { profile: { default_content_setting_values: { cookies: 2 } } };
const dialogOpeners = ["How to play", "New flood", "End the season", "Plate I: Nile acacia"];

// The least contrast of any words on this button, as WCAG reckons it.
function contrastOf(button) {
  const canvas = new OffscreenCanvas(1, 1).getContext("2d", { willReadFrequently: true });
  function paint(color) {
    canvas.fillStyle = color;
    canvas.fillRect(0, 0, 1, 1);
  }

  function paintGround(element) {
    if (!element) return paint("white");
    paintGround(element.parentElement);
    paint(getComputedStyle(element).backgroundColor);
  }

  function luminance() {
    const [red, green, blue] = [...canvas.getImageData(0, 0, 1, 1).data].map((byte) =>
      byte <= 10 ? byte / 255 / 12.92 : ((byte / 255 + 0.055) / 1.055) ** 2.4,
    );

    return 0.2126 * red + 0.7152 * green + 0.0722 * blue;
  }

  const isWords = (node) => node instanceof Text && node.data.trim() !== "";
  const parts = [button, ...button.querySelectorAll(":not(svg *)")];
  const ratios = parts.filter((part) => [...part.childNodes].some(isWords)).map((part) => {
    paintGround(part);
    const ground = luminance() + 0.05;
    paint(getComputedStyle(part).color);
    const words = luminance() + 0.05;
    return Math.max(ground / words, words / ground);
  });

  return ratios.length > 0 ? Math.min(...ratios) : 0;
}

async function expectLegible(tab, label) {
  async function check(state) {
    assert.ok(await tab.runOn(label, (button, state) => button.matches(state), state), state);
    const contrast = await tab.runOn(label, contrastOf);
    assert.ok(contrast >= 4.5, `"${label}" has a contrast of ${contrast.toFixed(2)} when ${state}`);
  }

  await tab.hover(label);
  await tab.runOn(label, (button) => button.blur());
  await check(":hover");
  await tab.pointAt({ x: 1, y: 1 });
  await check(":not(:hover, :focus)");
  await tab.runOn(label, (button) => button.focus({ focusVisible: true }));
  await check(":focus-visible");
}

test("with site data blocked, the warning can be read and dismissed, and play goes on", () =>
  withTab(siteDataBlocked, async (tab) => {
    const shows = (words) => tab.run((it) => document.body.innerText.includes(it), words);
    const warning = "Your changes couldn't be saved on this device.";
    await tab.click("Take up the rope");
    assert.ok(await shows(warning));
    await expectLegible(tab, "Dismiss");
    await tab.click("Dismiss");
    assert.ok(!(await shows(warning)));
    await tab.click("Wait for tomorrow");
    assert.ok(await shows("Morning 2 of 12"));
  }));

// Checks each button that can be pressed, unless it's among those that have been `checked`.
async function expectAllLegible(tab, checked = new Set()) {
  const labels = await tab.run(() =>
    [...(document.querySelector("dialog") ?? document).querySelectorAll("button")]
      .filter((it) => it.checkVisibility() && !it.matches(":disabled, [aria-disabled=true]"))
      .map((it) => it.ariaLabel ?? it.textContent.trim()),
  );

  assert.ok(labels.length > 0);
  for (const label of labels) {
    // A button may change its look from one screen to another.
    const look = label + (await tab.runOn(label, (it) => [it.className, it.ariaSelected]));
    if (!checked.has(look)) await expectLegible(tab, label);
    checked.add(look);
  }
}

describe("every button can be read", { concurrency: 2 }, () => {
  for (const scheme of ["light", "dark"]) {
    test(`on every screen and dialog, on a device that's ${scheme}`, () =>
      withTab({}, async (tab) => {
        await tab.setColorScheme(scheme);
        const checked = new Set();
        await onEveryScreen(tab, () => expectAllLegible(tab, checked));
        await tab.resumeAfter(Array(11).fill("wait"));
        for (const opener of dialogOpeners) {
          await tab.load();
          await tab.click(opener);
          await expectAllLegible(tab);
        }
      }));

    test(`with site data blocked, on a device that's ${scheme}`, () =>
      withTab(siteDataBlocked, async (tab) => {
        await tab.setColorScheme(scheme);
        await tab.click("Take up the rope");
        await expectAllLegible(tab);
      }));
  }
});
