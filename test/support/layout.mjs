// For the scripts that set the browser's font size, which a page test can't do. `size` is in pixels.
import assert from "node:assert/strict";

// It leaves from the top of the page, so that the browser has no scrolling to put back.
export async function openAt(tab, size, address) {
  await tab.setFontSize(size);
  await tab.run(() => scrollTo(0, 0));
  await tab.visit(address);
  await tab.settle();
}

// All of the game is in view, and none of it lies over the rest. At 16 px the title is in view too.
export async function expectWholeGame(tab, size, moment) {
  const when = `At ${size} px, ${moment}`;
  await tab.settle();
  const hidden = [...new Set(await tab.run(cutOff))];
  assert.deepEqual(hidden, [], `${when}, these are cut off: ${hidden}`);
  assert.deepEqual(await tab.run(crowded), [], `${when}, the words have no room.`);
  if (size === 16) assert.ok((await tab.boxOf("header")).top >= 0, `${when}, the title is hidden.`);
}

// The parts of the game that aren't wholly in the window.
function cutOff() {
  const { clientWidth, clientHeight } = document.documentElement;
  const parts = ".bobbin > :not(.glow), .letter, .progress, .apology, .prompt :is(h2, p, button)";
  return [...document.querySelectorAll(parts)]
    .filter((it) => {
      const { left, top, right, bottom } = it.getBoundingClientRect();
      return left < 0 || top < 0 || right > clientWidth || bottom > clientHeight;
    })
    .map((it) => it.textContent || "a bobbin");
}

// The words that lie over other words or the pillow, or spill out of their own box.
function crowded() {
  const words = ".progress, .apology, .prompt :is(h2, p, button)";
  const parts = [...document.querySelectorAll(`.pillow, ${words}, .keypad`)];
  const overlap = (a, b) => a.left < b.right && b.left < a.right && a.top < b.bottom && b.top < a.bottom;
  const spills = (it) => it.matches(words) && it.scrollHeight > it.clientHeight + 2;
  const covers = (it, other) => overlap(it.getBoundingClientRect(), other.getBoundingClientRect());
  return parts
    .filter((it, i) => spills(it) || parts.slice(0, i).some((other) => covers(it, other)))
    .map((it) => it.textContent);
}
