#!/usr/bin/env node
// The largest book opens within a second, and a game that's opened from it makes no clack.
import assert from "node:assert/strict";

import { withTab } from "./support/chromium.mjs";
import { playThrough, stockBook } from "./support/player.mjs";
import { listen } from "./support/tones.mjs";

await withTab("/?piece=virtuoso-42", async (tab) => {
  await playThrough(tab, "BGEGC");
  await stockBook(tab, Array.from({ length: 100 }, (_, i) => 1001 + i));

  // This is the time that the page's own thread has worked, so other programs don't add to it.
  await tab.send("Performance.enable", { timeDomain: "threadTicks" });
  await tab.click("Sample book");
  await tab.wait(300);
  await tab.send("Page.captureScreenshot");
  const { metrics } = await tab.send("Performance.getMetrics");
  const seconds = metrics.find((it) => it.name === "TaskDuration").value;
  console.log(`A book of 100 Virtuoso's pieces opened in ${seconds.toFixed(2)} s.`);
  assert.ok(0 < seconds && seconds < 1);
  assert.equal(await tab.run(() => document.querySelector(".book nav span").textContent), "Page 1 of 9");
  assert.equal(await tab.run(() => document.querySelectorAll(".swatch .threads").length), 12);

  await tab.click("Close");
  const tones = await listen(tab);
  await tab.click("Sound");
  await tab.click("Sample book");
  await tab.run(() => document.querySelector(".swatch").click());
  await tab.wait(1000);
  assert.equal(await tab.run(() => location.search), "?piece=virtuoso-1100");
  assert.equal((await tones()).length, 3, "Only the sound switch's own clack is heard");
});
