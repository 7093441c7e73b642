#!/usr/bin/env node
// With the sound on, each row of a game has one clack, and a cross's is lower than a twist's. Nothing
// else in a game or its replays makes a sound.
import assert from "node:assert/strict";

import { withTab } from "./support/chromium.mjs";
import { answer, playThrough } from "./support/player.mjs";
import { listen } from "./support/tones.mjs";

await withTab("/?piece=apprentice-6", async (tab) => {
  const tones = await listen(tab);
  await playThrough(tab, "BFC");
  assert.deepEqual(await tones(), [], "A game isn't silent with the sound off.");

  await tab.click("Same piece again");
  await tab.click("Sound");
  assert.equal((await tones()).length, 3, "The switch has no clack of its own.");
  await tab.click("Begin");
  const stretches = [];
  for (const letter of "BFC") {
    await answer(tab, letter);
    stretches.push(await tones());
  }

  assert.deepEqual(stretches.map((it) => it.length / 3), [11, 12, 15]);
  const clacks = stretches[0].filter((_, i) => i % 3 === 0);
  const heard = clacks.map((pitch) => (pitch === Math.min(...clacks) ? "low" : "high"));
  assert.equal(heard.join(" "), "low high low high low high low high high high high");

  await tab.wait(1000);
  for (const pause of [1, 2, 3]) {
    await tab.click(`Watch it again, up to pause ${pause}`);
    await tab.wait(13_000);
    assert.match(await tab.run(() => document.querySelector(".caption").textContent), /^You chose/);
    await tab.click("Close");
  }
  assert.deepEqual(await tones(), [], "A replay isn't silent.");
});
