#!/usr/bin/env node
// The gold has faded from the bobbin, its glow and its thread before anything moves.
import assert from "node:assert/strict";
import { isDeepStrictEqual } from "node:util";

import { withTab } from "./support/chromium.mjs";

// The styles in which any part of this thread's bobbin differs from another bobbin's, apart from
// those that say where it lies.
function differences(thread) {
  const found = new Set();
  const parts = document.querySelectorAll(`[data-thread="${thread}"] *`);
  for (const other of document.querySelectorAll("[data-thread]")) {
    other.querySelectorAll("*").forEach((part, i) => {
      const [ours, theirs] = [getComputedStyle(parts[i]), getComputedStyle(part)];
      for (const name of ours) {
        if (name === "d" || name === "transform") continue;
        if (ours[name] !== theirs[name]) found.add(`${part.classList[0]} ${name}`);
      }
    });
  }

  return [...found];
}

await withTab("/?piece=apprentice-42", async (tab) => {
  const gold = 4;
  await tab.wait(1000);
  assert.equal(await tab.heading(), "Bobbin E carries the gold thread.");
  const shown = await tab.run(differences, gold);
  assert.deepEqual(shown, ["leash stroke", "glow opacity", "winding fill"]);

  const resting = await tab.poses();
  await tab.click("Begin");
  for (let millis = 0; isDeepStrictEqual(await tab.poses(), resting); millis += 20) {
    assert.ok(millis < 10_000, "The bobbins never moved.");
    await tab.wait(20);

    // If this clock couldn't see a fade, the check would pass with any.
    if (millis === 100) assert.deepEqual(await tab.run(differences, gold), shown);
  }

  const left = await tab.run(differences, gold);
  assert.deepEqual(left, [], `The bobbins have moved, and E still stands out by: ${left}`);
});
