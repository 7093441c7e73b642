#!/usr/bin/env node
// At 844 by 390, the whole game is in view at any font size from 16 to 24 px. A page test can't set
// the browser's font size.
import assert from "node:assert/strict";

import { withTab } from "./support/chromium.mjs";

// The parts of the game that aren't wholly in the window.
function cutOff() {
  const { clientWidth, clientHeight } = document.documentElement;
  const parts = ".bobbin > :not(.glow), .letter, .progress, .apology, .prompt :is(h2, p, button)";
  return [...document.querySelectorAll(parts)]
    .filter((it) => {
      const { left, top, right, bottom } = it.getBoundingClientRect();
      return left < 0 || top < 0 || right > clientWidth || bottom > clientHeight;
    })
    .map((it) => it.textContent || "a bobbin");
}

await withTab("/", async (tab) => {
  await tab.resize(844, 390);
  await tab.send("Emulation.setTouchEmulationEnabled", { enabled: true });
  await tab.visit("/?piece=virtuoso-42");

  async function expectWholeGame(when) {
    await tab.settle();
    const hidden = [...new Set(await tab.run(cutOff))];
    assert.deepEqual(hidden, [], `${when}, these are cut off: ${hidden}`);
  }

  for (const size of [18, 20, 24]) {
    await tab.send("Page.setFontSizes", { fontSizes: { standard: size } });
    await expectWholeGame(`Once the font is ${size} px`);
    await tab.visit("/?piece=virtuoso-42");
    assert.equal(await tab.heading(), "Bobbin F carries the gold thread.");
    await expectWholeGame(`At the opening, at ${size} px`);
  }
});
