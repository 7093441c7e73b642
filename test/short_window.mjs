#!/usr/bin/env node
// Which windows count as a phone on its side at each font size, and when the page scrolls in one.
import assert from "node:assert/strict";

import { withTab } from "./support/chromium.mjs";
import { expectWholeGame, openAt } from "./support/layout.mjs";

// Each window in `below` is one pixel taller or narrower than its twin in `beside`.
const edges = [
  { size: 16, beside: [[844, 456], [641, 390]], below: [[844, 457], [640, 390]] },
  { size: 20, beside: [[844, 570], [641, 390]], below: [[844, 571], [640, 390]] },
  { size: 12, beside: [[844, 342], [481, 300]], below: [[844, 343], [480, 300]] },
];

async function expectWords(tab, expected, size, [width, height]) {
  await tab.resize(width, height);
  await tab.settle();
  const [pillow, words] = [await tab.boxOf(".pillow"), await tab.boxOf(".prompt")];
  const found = words.left >= pillow.right ? "beside" : words.top >= pillow.bottom ? "below" : "over";
  assert.equal(found, expected, `At ${size} px, in ${width} by ${height}, the words are ${found} the pillow.`);

  const fillsWindow = await tab.run(() => getComputedStyle(document.querySelector(".page")).display === "flex");
  assert.equal(fillsWindow, found === "beside", "app.css and working.css have different queries.");
}

async function checkEdges(tab, { size, beside, below }) {
  await openAt(tab, size, "/?piece=virtuoso-42");
  for (const window of beside) await expectWords(tab, "beside", size, window);
  for (const window of below) await expectWords(tab, "below", size, window);
}

// A phone changes the window's height when it shows or hides its address bar.
async function checkPlayerCanStayAtTitle(tab) {
  const scrolled = () => tab.run(() => scrollY);
  await tab.resize(844, 390);
  await openAt(tab, 20, "/?piece=virtuoso-42");
  await expectWholeGame(tab, 20, "at the opening");
  assert.ok((await scrolled()) > 0);

  await tab.run(() => scrollTo(0, 0));
  for (const height of [390, 340, 390]) {
    await tab.resize(844, height);
    await tab.settle();
    await tab.wait(3000);
    assert.equal(await scrolled(), 0, `At a height of ${height}, the page left the title.`);
  }

  await tab.click("Lacemaker");
  await expectWholeGame(tab, 20, "after choosing a level");
  assert.ok((await scrolled()) > 0);
}

await withTab("/", async (tab) => {
  for (const edge of edges) await checkEdges(tab, edge);
  await checkPlayerCanStayAtTitle(tab);
});
