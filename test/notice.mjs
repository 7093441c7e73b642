#!/usr/bin/env node
// The notices from "Copy link" last no longer than their review. A page test can't have the browser
// refuse a copy.
import assert from "node:assert/strict";

import { withTab } from "./support/chromium.mjs";
import { playThrough, stockBook } from "./support/player.mjs";

// Each copy then waits for `answerCopy`.
function takeOverClipboard() {
  navigator.clipboard.writeText = () =>
    new Promise((resolve, reject) => {
      window.answerCopy = (isWilling) => (isWilling ? resolve() : reject(new Error("Not allowed")));
    });
}

function notices() {
  return [...document.querySelectorAll(".toast > span")].map((it) => it.textContent);
}

// Whatever shows on the page, other than its header and its screen.
function leftovers() {
  return [...document.body.querySelectorAll(":not(header, header *, main, main *)")]
    .filter((it) => it.checkVisibility() && it.children.length === 0 && it.textContent)
    .map((it) => it.textContent);
}

await withTab("/?piece=apprentice-6", async (tab) => {
  async function press(...names) {
    for (const name of names) {
      await tab.click(name);
      await tab.wait(20);
    }
  }

  async function answerCopy(isWilling) {
    await tab.run((isWilling) => answerCopy(isWilling), isWilling);
    await tab.wait(20);
  }

  async function copy(isWilling) {
    await press("Copy link");
    await answerCopy(isWilling);
  }

  async function openKept(nth) {
    await press("Sample book");
    await tab.run((nth) => document.querySelectorAll(".swatch")[nth].click(), nth);
    await tab.wait(20);
  }

  await tab.run(takeOverClipboard);
  await playThrough(tab, "BGC");

  const link = await tab.run(() => `${location.origin}/?piece=apprentice-6`);
  const refused = `This browser wouldn’t copy it. The link is ${link}`;
  await copy(false);
  await tab.wait(60_000);
  await press("Sample book", "Close");
  assert.deepEqual(await tab.run(notices), [refused]);
  await press("New piece");
  assert.deepEqual(await tab.run(notices), []);

  await stockBook(tab, [42, 6]);
  await openKept(0);
  await tab.wait(1000);
  await copy(true);
  await tab.wait(4800);
  assert.deepEqual(await tab.run(notices), ["Copied. Whoever opens it gets this same piece."]);
  await tab.wait(400);
  assert.deepEqual(await tab.run(notices), []);

  const buttons = ["Same piece again", "New piece", "Move up to Lacemaker", "Lacemaker", "Virtuoso"];
  const waysOut = [
    ...buttons.map((name) => [name, () => press(name)]),
    ["this game in the book", () => openKept(0)],
    ["another game in the book", () => openKept(1)],
  ];

  // Each list has whether the browser made each copy. It may answer one more after the review is left.
  for (const [way, leave] of waysOut) {
    for (const [copies, lateCopy] of [[[true]], [[false]], [[false, true, false]], [[], true], [[], false]]) {
      const story = `After ${way}, with copies [${copies}] and then ${lateCopy ?? "no more"}`;
      for (const isWilling of copies) await copy(isWilling);
      if (lateCopy !== undefined) await press("Copy link");
      assert.equal((await tab.run(notices)).length, copies.length, story);
      assert.equal((await tab.run(leftovers)).length > 0, copies.length > 0, story);

      await leave();
      if (lateCopy !== undefined) await answerCopy(lateCopy);
      assert.deepEqual(await tab.run(leftovers), [], `${story}, something is left.`);

      // Nor does it come back with the next review.
      await openKept(0);
      await tab.wait(800);
      assert.deepEqual(await tab.run(leftovers), [], `${story}, something came back.`);
    }
  }
});
