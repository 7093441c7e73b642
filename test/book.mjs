#!/usr/bin/env node
// The largest book opens within a second, and a game that's opened from it makes no clack.
import assert from "node:assert/strict";

import { withTab } from "./support/chromium.mjs";

// Makes 99 more games like the one that's saved, each of a piece of its own.
function fillBook() {
  const key = Object.keys(localStorage).find((it) => it.includes("book/"));
  const game = JSON.parse(localStorage[key]);
  for (let serial = 2; serial <= 100; serial++) {
    const design = { ...game.design, number: 1000 + serial };
    localStorage[`${key}-${serial}`] = JSON.stringify({ ...game, serial, design });
  }
}

function countTones() {
  window.tones = 0;
  const { start } = OscillatorNode.prototype;
  OscillatorNode.prototype.start = function (when) {
    window.tones++;
    start.call(this, when);
  };
}

await withTab("/?piece=virtuoso-42", async (tab) => {
  await tab.click("Begin");
  for (const letter of "BGEGC") {
    await tab.wait(10_000);
    await tab.click(`Bobbin ${letter}`);
  }
  await tab.wait(1000);
  await tab.run(fillBook);

  // This is the time that the page's own thread has worked, so other programs don't add to it.
  await tab.send("Performance.enable", { timeDomain: "threadTicks" });
  await tab.click("Sample book");
  await tab.wait(300);
  await tab.send("Page.captureScreenshot");
  const { metrics } = await tab.send("Performance.getMetrics");
  const seconds = metrics.find((it) => it.name === "TaskDuration").value;
  console.log(`A book of 100 Virtuoso's pieces opened in ${seconds.toFixed(2)} s.`);
  assert.ok(0 < seconds && seconds < 1);
  assert.equal(await tab.run(() => document.querySelector(".book nav span").textContent), "Page 1 of 9");
  assert.equal(await tab.run(() => document.querySelectorAll(".swatch .threads").length), 12);

  await tab.click("Close");
  await tab.run(countTones);
  await tab.click("Sound");
  await tab.click("Sample book");
  await tab.run(() => document.querySelector(".swatch").click());
  await tab.wait(1000);
  assert.equal(await tab.run(() => location.search), "?piece=virtuoso-1100");
  assert.equal(await tab.run(() => tones), 3, "Only the sound switch's own clack is heard");
});
