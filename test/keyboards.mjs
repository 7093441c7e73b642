#!/usr/bin/env node
// The letter keys work on any keyboard. A page test can't say where a key is, apart from what it types.
import assert from "node:assert/strict";

import { withTab } from "./support/chromium.mjs";

const [alt, ctrl, meta, shift] = [1, 2, 4, 8];

await withTab("/", async (tab) => {
  async function begin(piece) {
    await tab.visit(`/?piece=${piece}`);
    await tab.click("Begin");
  }

  const reachPause = () =>
    tab.run(async () => {
      while (!document.querySelector(".choice")) await clock.wait(100);
    });

  // Presses the key that's in the place of this US letter, and gives the answer that it made, if any.
  async function press(key, place, modifiers = 0) {
    const answers = () => [...document.querySelectorAll(".answered, .outcome")].map((it) => it.textContent);
    const before = await tab.run(answers);
    for (const type of ["keyDown", "keyUp"]) {
      await tab.send("Input.dispatchKeyEvent", { type, key, code: `Key${place}`, modifiers });
    }
    await tab.wait(20);
    return (await tab.run(answers))[before.length]?.replace("You chose ", "")[0];
  }

  async function expectAnswer(expected, key, place, modifiers = 0) {
    const given = await press(key, place, modifiers);
    assert.equal(given, expected, `"${key}" in the place of ${place} answered ${given ?? "nothing"}.`);
  }

  for (const [typed, modifiers] of [["ипс", 0], ["ИПС", shift], ["βγψ", 0]]) {
    await begin("apprentice-6");
    for (const [pause, place] of [..."BGC"].entries()) {
      await reachPause();
      for (const held of [ctrl, alt, meta]) await expectAnswer(undefined, typed[pause], place, modifiers | held);
      await expectAnswer(place, typed[pause], place, modifiers);
    }
    assert.match(await tab.run(() => document.querySelector(".headline p").textContent), /^3 of 3 right/);
  }

  await begin("apprentice-6");
  await reachPause();
  await expectAnswer(undefined, "я", "Z");
  await expectAnswer("F", "а", "F");
  await reachPause();
  await expectAnswer(undefined, "q", "A");
  await expectAnswer(undefined, "ğ", "E");
  await expectAnswer("A", "a", "Q");
});
