#!/usr/bin/env node
// Leaving the window holds the bobbins, even if it stays in view.
import assert from "node:assert/strict";

import { withTab } from "./support/chromium.mjs";

// Headless Chromium lets all of its windows have the focus, so an iframe takes it instead.
async function loseFocus() {
  let isLost = false;
  addEventListener("blur", () => (isLost = true), { once: true });
  document.body.appendChild(document.createElement("iframe")).contentWindow.focus();
  await clock.until(() => isLost);
}

await withTab("/?piece=apprentice-42", async (tab) => {
  await tab.click("Begin");

  // The first time is in the wait before the stretch, and the others are while the bobbins move.
  await tab.wait(500);
  for (let time = 0; time < 3; time++) {
    const held = await tab.poses();
    await tab.run(loseFocus);
    await tab.wait(30_000);
    assert.equal(await tab.run(() => document.visibilityState), "visible");
    assert.equal(await tab.heading(), "The bobbins are held.");

    // Coming back isn't enough to set them going.
    await tab.run(() => window.focus());
    await tab.wait(5000);
    assert.deepEqual(await tab.poses(), held);

    await tab.click("Carry on");
    await tab.wait(1600);
    assert.equal(await tab.heading(), "Cross, twist, cross…");
    assert.notDeepEqual(await tab.poses(), held);
  }
});
