#!/usr/bin/env node
// The notices from "Copy link" last no longer than their review. A page test can't have the browser
// refuse a copy.
import assert from "node:assert/strict";

import { withTab } from "./support/chromium.mjs";

// Each copy then waits for `answerCopy`.
function takeOverClipboard() {
  navigator.clipboard.writeText = () =>
    new Promise((resolve, reject) => {
      window.answerCopy = (isWilling) => (isWilling ? resolve() : reject(new Error("Not allowed")));
    });
}

function notices() {
  return [...document.querySelectorAll(".toast > span")].map((it) => it.textContent);
}

await withTab("/?piece=apprentice-6", async (tab) => {
  async function press(...names) {
    for (const name of names) {
      await tab.click(name);
      await tab.wait(20);
    }
  }

  async function answerCopy(isWilling) {
    await tab.run((isWilling) => answerCopy(isWilling), isWilling);
    await tab.wait(20);
  }

  await tab.run(takeOverClipboard);
  await press("Begin");
  for (const letter of "BGC") {
    await tab.wait(10_000);
    await press(`Bobbin ${letter}`);
  }
  await tab.wait(1000);

  const link = await tab.run(() => `${location.origin}/?piece=apprentice-6`);
  const refused = `This browser wouldn’t copy it. The link is ${link}`;
  await press("Copy link");
  await answerCopy(false);
  await tab.wait(60_000);
  await press("Sample book", "Close");
  assert.deepEqual(await tab.run(notices), [refused]);
  await press("New piece");
  assert.deepEqual(await tab.run(notices), []);
});
