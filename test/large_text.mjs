#!/usr/bin/env node
// At 844 by 390, the whole game is in view at any font size from 16 to 24 px. A page test can't set
// the browser's font size.
import assert from "node:assert/strict";

import { withTab } from "./support/chromium.mjs";
import { waitForPause } from "./support/player.mjs";

// The parts of the game that aren't wholly in the window.
function cutOff() {
  const { clientWidth, clientHeight } = document.documentElement;
  const parts = ".bobbin > :not(.glow), .letter, .progress, .apology, .prompt :is(h2, p, button)";
  return [...document.querySelectorAll(parts)]
    .filter((it) => {
      const { left, top, right, bottom } = it.getBoundingClientRect();
      return left < 0 || top < 0 || right > clientWidth || bottom > clientHeight;
    })
    .map((it) => it.textContent || "a bobbin");
}

// The words that lie over other words or the pillow, or spill out of their own box.
function crowded() {
  const words = ".progress, .apology, .prompt :is(h2, p, button)";
  const parts = [...document.querySelectorAll(`.pillow, ${words}, .keypad`)];
  const overlap = (a, b) => a.left < b.right && b.left < a.right && a.top < b.bottom && b.top < a.bottom;
  const spills = (it) => it.matches(words) && it.scrollHeight > it.clientHeight + 2;
  const covers = (it, other) => overlap(it.getBoundingClientRect(), other.getBoundingClientRect());
  return parts
    .filter((it, i) => spills(it) || parts.slice(0, i).some((other) => covers(it, other)))
    .map((it) => it.textContent);
}

// How large each kind of text is on the screen.
function textSizes() {
  const kinds = ["h1", ".letter", ".pause", ".apology", ".prompt h2", ".prompt p", ".prompt button"];
  const shown = kinds.map((kind) => [kind, document.querySelector(kind)]).filter(([, it]) => it);
  return shown.map(([kind, it]) => [
    kind,
    parseFloat(getComputedStyle(it).fontSize) * (it.getScreenCTM?.().a ?? 1),
  ]);
}

const boxOf = (selector) => document.querySelector(selector).getBoundingClientRect().toJSON();

await withTab("/", async (tab) => {
  const usualSizes = new Map();
  let size;

  async function expectWholeGame(moment) {
    const when = `At ${size} px, ${moment}`;
    await tab.settle();
    const hidden = [...new Set(await tab.run(cutOff))];
    assert.deepEqual(hidden, [], `${when}, these are cut off: ${hidden}`);
    assert.deepEqual(await tab.run(crowded), [], `${when}, the words have no room.`);
    if (size === 16) assert.ok((await tab.run(boxOf, "header")).top >= 0, `${when}, the title is hidden.`);
  }

  async function expectLargerText(level) {
    for (const [selector, pixels] of await tab.run(textSizes)) {
      const kind = `${level}'s ${selector}`;
      if (size === 16) usualSizes.set(kind, pixels);
      else assert.ok(pixels > usualSizes.get(kind), `At ${size} px, ${kind} is no larger than at 16.`);
    }
  }

  async function playThrough() {
    const pillow = await tab.run(boxOf, ".pillow");
    async function expectInPlace(moment) {
      await expectWholeGame(moment);
      assert.deepEqual(await tab.run(boxOf, ".pillow"), pillow, `At ${size} px, the pillow moved.`);
    }

    for (const button of ["Begin", "Bobbin A", "Bobbin P", "Bobbin A", "Bobbin P"]) {
      await tab.click(button);
      await expectInPlace(`after ${button}`);
      await tab.wait(1200);
      for (const holding of ["Hold", "Carry on"]) {
        await expectInPlace(`with ${holding}`);
        await tab.click(holding);
      }

      await waitForPause(tab);
      assert.equal(await tab.heading(), "Which bobbin is gold?");
      await expectInPlace("at a pause");
      assert.equal(await tab.run(() => document.querySelectorAll(".keypad button").length), 16);
    }

    await tab.click("Bobbin A");
    await tab.wait(1000);
  }

  await tab.resize(844, 390);
  for (const isTouched of [true, false]) {
    await tab.send("Emulation.setTouchEmulationEnabled", { enabled: isTouched });
    await tab.visit("/?piece=virtuoso-42");
    for (size = 16; size <= 24; size++) {
      await tab.send("Page.setFontSizes", { fontSizes: { standard: size } });
      await expectWholeGame("once the font has changed");
      await tab.visit("/?piece=virtuoso-42.");
      await expectWholeGame("with a damaged link");
      await expectLargerText("an Apprentice");

      // The levels, and a reload, are reached from the top of the page.
      await tab.run(() => scrollTo(0, 0));
      await tab.click("Lacemaker");
      await expectWholeGame("after choosing a level");
      await tab.visit("/?piece=virtuoso-42");
      assert.equal(await tab.heading(), "Bobbin F carries the gold thread.");
      await expectWholeGame("at the opening");
      await expectLargerText("a Virtuoso");
      await tab.run(() => scrollTo(0, 0));
      await tab.reload();
      await expectWholeGame("after a reload");

      await tab.resize(390, 844);
      await tab.settle();
      await tab.resize(844, 390);
      await expectWholeGame("after turning the phone");

      if (!isTouched || ![18, 20, 24].includes(size)) continue;
      for (const button of ["New piece", "Same piece again"]) {
        await playThrough();
        await tab.click(button);
        await expectWholeGame(`after ${button}`);
      }

      await tab.visit("/?piece=virtuoso-42");
    }
  }
});
