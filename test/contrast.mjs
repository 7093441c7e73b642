#!/usr/bin/env node
// In a high-contrast theme, every drawing keeps its colors, and still lies on a dark ground.
import assert from "node:assert/strict";

import { withTab } from "./support/chromium.mjs";
import { playThrough } from "./support/player.mjs";

// The icons are left out, since they take the theme's own color.
const drawings = "svg:not(.paints, button:not(.swatch) *)";

// The contrast of cream thread with a picture's ground, from 1 to about 17 for black. The ground is
// the pixel a quarter of the way from darkest to lightest, since threads and corners may fill half.
async function contrastWithCream(png) {
  const linear = (it) => (it <= 10 ? it / 3294 : ((it / 255 + 0.055) / 1.055) ** 2.4);
  const light = ([r, g, b]) => 0.2126 * linear(r) + 0.7152 * linear(g) + 0.0722 * linear(b) + 0.05;
  const image = await createImageBitmap(new Blob([Uint8Array.from(atob(png), (it) => it.charCodeAt(0))]));
  const canvas = new OffscreenCanvas(image.width, image.height).getContext("2d");
  canvas.drawImage(image, 0, 0);
  const { data } = canvas.getImageData(0, 0, image.width, image.height);
  const pixels = Float32Array.from({ length: data.length / 4 }, (_, i) => light(data.subarray(4 * i)));
  const [cream, ground] = [light([239, 233, 218]), pixels.sort()[pixels.length >> 2]];
  return Math.max(cream / ground, ground / cream);
}

function look(selector, nth) {
  const drawing = document.querySelectorAll(selector)[nth];
  drawing.scrollIntoView({ block: "center" });
  const { x, y, width, height } = drawing.getBoundingClientRect();
  const styles = [...drawing.querySelectorAll("*")].map((it) => getComputedStyle(it));
  return {
    name: drawing.classList[0] ?? drawing.parentElement.textContent,
    clip: { x: x + scrollX, y: y + scrollY, width, height, scale: 1 },
    paints: styles.map((it) => `${it.fill} ${it.stroke}`),
  };
}

await withTab("/?piece=apprentice-6", async (tab) => {
  async function see(theme, selector, nth = 0) {
    const features = [
      { name: "forced-colors", value: theme === "ordinary" ? "none" : "active" },
      { name: "prefers-color-scheme", value: theme === "black" ? "dark" : "light" },
    ];
    await tab.send("Emulation.setEmulatedMedia", { features });
    await tab.wait(1000);
    const seen = await tab.run(look, selector, nth);
    const { data } = await tab.send("Page.captureScreenshot", { clip: seen.clip });
    return { ...seen, contrast: await tab.run(contrastWithCream, data) };
  }

  async function expectLegible(within, count) {
    await tab.wait(6000);
    const selector = `${within} ${drawings}`;
    assert.equal(await tab.run((it) => document.querySelectorAll(it).length, selector), count);
    for (let nth = 0; nth < count; nth++) {
      const usual = await see("ordinary", selector, nth);
      for (const theme of ["white", "black"]) {
        const { name, paints, contrast } = await see(theme, selector, nth);
        assert.deepEqual(paints, usual.paints, `On ${theme}, "${name}" has other colors.`);
        assert.ok(
          contrast >= Math.max(7, 0.95 * usual.contrast),
          `On ${theme}, "${name}" has a contrast of ${contrast.toFixed(1)}, and not ${usual.contrast.toFixed(1)}.`,
        );
      }
    }
  }

  await tab.resize(1280, 800);
  assert.ok((await see("white", "h1")).contrast < 1.3, "The page isn't white.");
  await expectLegible("main", 1);
  await playThrough(tab, "BFC");

  // These are the lace, the legend's five keys and three loupes.
  await expectLegible("main", 9);
  assert.equal(await tab.run(() => document.querySelectorAll("h3")[1].textContent), "Pause 2 A slip at row 20");
  assert.ok((await see("black", ".whole-lace")).contrast > 17, "On black, the lace isn't left on black.");

  for (const [open, count, close] of [
    ["Watch it again, up to pause 2", 1, "Close"],
    ["Sample book", 1, "Close"],
    ["How to play", 2, "Got it"],
  ]) {
    await tab.click(open);
    await expectLegible("dialog", count);
    await tab.click(close);
  }

  // In a narrow window, the lace hangs as it was made.
  await tab.resize(390, 1400);
  await tab.settle();
  await expectLegible(".finished:not(.sideways)", 1);
});
