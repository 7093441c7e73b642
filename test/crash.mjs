#!/usr/bin/env node
// A finished game outlasts a browser that's killed, and so does emptying the book.
import assert from "node:assert/strict";
import { setTimeout as sleep } from "node:timers/promises";

import { withTab } from "./support/chromium.mjs";
import { answer } from "./support/player.mjs";

const scores = () => [...document.querySelectorAll(".score")].map((it) => it.textContent);

// Stet copies each change to IndexedDB, and a read there waits for the writes that came before it.
async function finishWrites() {
  const done = (request) => new Promise((resolve) => (request.onsuccess = () => resolve(request.result)));
  for (const { name } of await indexedDB.databases()) {
    const database = await done(indexedDB.open(name));
    for (const store of database.objectStoreNames) {
      await done(database.transaction(store).objectStore(store).count());
    }
    database.close();
  }
}

// Chromium holds back its ordinary storage for five seconds or more, which is longer than this.
async function waitForDisk(tab) {
  await tab.wait(500);
  await sleep(1000);
  await tab.run(finishWrites);
  await tab.wait(500);
}

await withTab("/?piece=apprentice-6", async (tab, crash) => {
  await tab.click("Begin");
  await answer(tab, "BGC");
  await waitForDisk(tab);

  tab = await crash();
  await tab.click("Sample book");
  await tab.run(() => clock.until(() => document.querySelector(".score")));
  assert.deepEqual(await tab.run(scores), ["3 of 3 right"]);

  for (const button of ["Empty the book", "Empty it"]) {
    await tab.click(button);
    await waitForDisk(tab);
  }

  tab = await crash();
  await tab.click("Sample book");
  await waitForDisk(tab);
  assert.ok(await tab.run(() => document.querySelector(".blank") !== null));
});
