#!/usr/bin/env node
// Gold, pink and plain thread are shown in those three colors. The page tests check which thread
// has which `data-dye`.
import assert from "node:assert/strict";

import { withTab } from "./support/chromium.mjs";
import { playThrough } from "./support/player.mjs";

const gold = "gold is rgb(255, 194, 51)";
const linen = "plain is rgb(239, 233, 218)";
const pink = "strayed is rgb(255, 111, 156)";

// Each dye that these elements have, with each color in which it's painted.
function paints(selector, property) {
  const all = [...document.querySelectorAll(selector)].map(
    (it) => `${it.closest("[data-dye]").dataset.dye} is ${getComputedStyle(it)[property]}`,
  );
  return [...new Set(all)].sort();
}

await withTab("/?piece=apprentice-6", async (tab) => {
  async function expectPaints(selector, property, expected) {
    const found = await tab.run(paints, selector, property);
    assert.deepEqual(found, expected, `In ${selector}, ${found.join(", ")}`);
  }

  await tab.wait(1000);
  await expectPaints(".leash", "stroke", [gold, linen]);
  await expectPaints(".winding", "fill", [gold, linen]);

  await playThrough(tab, "EDF");
  await tab.wait(2000);
  for (const within of [".whole-lace", ".loupe"]) {
    await expectPaints(`${within} [data-layer]`, "stroke", [gold, linen, pink]);
    await expectPaints(`${within} .fringe`, "stroke", [gold, linen, pink]);
  }
  await expectPaints(".legend .fringe", "stroke", [gold, pink]);

  await tab.click("Watch it again, up to pause 3");
  await tab.wait(6000);
  await expectPaints("dialog [data-layer]", "stroke", [gold, linen, pink]);
  await expectPaints("dialog .leash", "stroke", [gold, linen, pink]);
  await expectPaints("dialog .winding", "fill", [gold, linen, pink]);
});
