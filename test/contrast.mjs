#!/usr/bin/env node
// In a high-contrast theme, the threads still lie on a dark ground.
import assert from "node:assert/strict";

import { withTab } from "./support/chromium.mjs";

// The commonest color in a picture, as its red, green and blue.
async function commonestColor(png) {
  const image = await createImageBitmap(new Blob([Uint8Array.from(atob(png), (it) => it.charCodeAt(0))]));
  const canvas = new OffscreenCanvas(image.width, image.height).getContext("2d");
  canvas.drawImage(image, 0, 0);
  const { data } = canvas.getImageData(0, 0, image.width, image.height);
  const counts = new Map();
  for (let at = 0; at < data.length; at += 4) {
    const color = data.slice(at, at + 3).join();
    counts.set(color, (counts.get(color) ?? 0) + 1);
  }
  return [...counts].sort((a, b) => b[1] - a[1])[0][0].split(",").map(Number);
}

function bringIntoView(selector, nth) {
  const drawing = document.querySelectorAll(selector)[nth];
  drawing.scrollIntoView({ block: "center" });
  const { x, y, width, height } = drawing.getBoundingClientRect();
  return { x: x + scrollX, y: y + scrollY, width, height, scale: 1 };
}

await withTab("/?piece=apprentice-6", async (tab) => {
  function setTheme(forced, scheme) {
    const features = [
      { name: "forced-colors", value: forced },
      { name: "prefers-color-scheme", value: scheme },
    ];
    return tab.send("Emulation.setEmulatedMedia", { features });
  }

  async function groundOf(selector, nth = 0) {
    const clip = await tab.run(bringIntoView, selector, nth);
    return tab.run(commonestColor, (await tab.send("Page.captureScreenshot", { clip })).data);
  }

  await tab.resize(1280, 800);
  await setTheme("active", "light");
  await tab.click("Begin");
  for (const letter of "BFC") {
    await tab.wait(10_000);
    await tab.click(`Bobbin ${letter}`);
  }
  await tab.wait(3000);

  assert.deepEqual(await groundOf("h1"), [255, 255, 255]);
  assert.equal(await tab.run(() => document.querySelectorAll("h3")[1].textContent), "Pause 2 A slip at row 20");
  const ground = await groundOf(".whole-lace");
  assert.ok(Math.max(...ground) < 110, `The lace lies on rgb(${ground}).`);
});
