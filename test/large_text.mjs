#!/usr/bin/env node
// At 844 by 390, a piece opens wholly in view at any font size from 16 to 24 px, however it's reached.
// large_text_games.mjs goes on from Begin.
import assert from "node:assert/strict";

import { withTab } from "./support/chromium.mjs";
import { expectWholeGame, openAt } from "./support/layout.mjs";

const fontSizes = [16, 17, 18, 19, 20, 21, 22, 23, 24];
const piece = "/?piece=virtuoso-42";

// This gives an Apprentice's piece.
const damagedLink = "/?piece=virtuoso-42.";

// How large each kind of text is on the screen.
function textSizes() {
  const kinds = ["h1", ".letter", ".pause", ".apology", ".prompt h2", ".prompt p", ".prompt button"];
  const shown = kinds.map((kind) => [kind, document.querySelector(kind)]).filter(([, it]) => it);
  return shown.map(([kind, it]) => [
    kind,
    parseFloat(getComputedStyle(it).fontSize) * (it.getScreenCTM?.().a ?? 1),
  ]);
}

async function checkOpening(tab, size) {
  await openAt(tab, size, piece);
  assert.equal(await tab.heading(), "Bobbin F carries the gold thread.");
  await expectWholeGame(tab, size, "at the opening");
}

async function checkDamagedLink(tab, size) {
  await openAt(tab, size, damagedLink);
  await expectWholeGame(tab, size, "with a damaged link");
}

// The font grows by a pixel, or goes back to 16 from the largest size.
async function checkChangingTheFont(tab, size) {
  await openAt(tab, size === 16 ? 24 : size - 1, piece);
  await tab.setFontSize(size);
  await expectWholeGame(tab, size, "once the font has changed");
}

async function checkChoosingALevel(tab, size) {
  await openAt(tab, size, damagedLink);
  await tab.run(() => scrollTo(0, 0));
  await tab.click("Lacemaker");
  await expectWholeGame(tab, size, "after choosing a level");
}

// The browser would put a reloaded page back where it was, at its top.
async function checkReloading(tab, size) {
  await openAt(tab, size, piece);
  await tab.run(() => scrollTo(0, 0));
  await tab.reload();
  await expectWholeGame(tab, size, "after a reload");
}

async function checkTurningThePhone(tab, size) {
  await openAt(tab, size, piece);
  await tab.resize(390, 844);
  await tab.settle();
  await tab.resize(844, 390);
  await expectWholeGame(tab, size, "after turning the phone");
}

async function checkTextIsLarger(tab, address) {
  await openAt(tab, 16, address);
  const usual = new Map(await tab.run(textSizes));
  for (const size of fontSizes.slice(1)) {
    await tab.setFontSize(size);
    await tab.settle();
    for (const [kind, pixels] of await tab.run(textSizes)) {
      assert.ok(pixels > usual.get(kind), `At ${size} px, ${address}'s ${kind} is no larger than at 16.`);
    }
  }
}

const checksAtEachSize = [
  checkOpening,
  checkDamagedLink,
  checkChangingTheFont,
  checkChoosingALevel,
  checkReloading,
  checkTurningThePhone,
];

await withTab("/", async (tab) => {
  await tab.resize(844, 390);
  for (const isTouched of [false, true]) {
    await tab.send("Emulation.setTouchEmulationEnabled", { enabled: isTouched });
    for (const check of checksAtEachSize) {
      for (const size of fontSizes) await check(tab, size);
    }
    for (const address of [piece, damagedLink]) await checkTextIsLarger(tab, address);
  }
});
