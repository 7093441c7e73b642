#!/usr/bin/env node
// At 844 by 390, with large text, the whole game stays in view from Begin to the last pause.
import assert from "node:assert/strict";

import { withTab } from "./support/chromium.mjs";
import { expectWholeGame, openAt } from "./support/layout.mjs";
import { waitForPause } from "./support/player.mjs";

// Plays a Virtuoso's piece, with a hold in each stretch.
async function expectGameStaysInPlace(tab, size) {
  const pillow = await tab.boxOf(".pillow");
  async function expectInPlace(moment) {
    await expectWholeGame(tab, size, moment);
    assert.deepEqual(await tab.boxOf(".pillow"), pillow, `At ${size} px, the pillow moved.`);
  }

  for (const button of ["Begin", "Bobbin A", "Bobbin P", "Bobbin A", "Bobbin P"]) {
    await tab.click(button);
    await expectInPlace(`after ${button}`);
    await tab.wait(1200);
    for (const holding of ["Hold", "Carry on"]) {
      await expectInPlace(`with ${holding}`);
      await tab.click(holding);
    }

    await waitForPause(tab);
    assert.equal(await tab.heading(), "Which bobbin is gold?");
    await expectInPlace("at a pause");
    assert.equal(await tab.run(() => document.querySelectorAll(".keypad button").length), 16);
  }

  await tab.click("Bobbin A");
  await tab.wait(1000);
}

await withTab("/", async (tab) => {
  await tab.resize(844, 390);
  await tab.send("Emulation.setTouchEmulationEnabled", { enabled: true });
  for (const size of [18, 20, 24]) {
    await openAt(tab, size, "/?piece=virtuoso-42");
    for (const button of ["New piece", "Same piece again"]) {
      await expectGameStaysInPlace(tab, size);
      await tab.click(button);
      await expectWholeGame(tab, size, `after ${button}`);
    }
  }
});
