// Plays the page in a tab from chromium.mjs. The page tests have site/src/support/player.tests.

// Lets the page's time pass until the bobbins pause, which they have to do within ten seconds.
export async function waitForPause(tab) {
  await tab.run(async () => {
    for (let millis = 0; !document.querySelector(".choice"); millis += 100) {
      if (millis >= 10_000) throw new Error("The bobbins never paused.");
      await clock.wait(100);
    }
  });
}

// Clicks a bobbin at each of the next pauses. `answers` has one letter for each, as in "HDD".
export async function answer(tab, answers) {
  for (const letter of answers) {
    await waitForPause(tab);
    await tab.click(`Bobbin ${letter}`);
  }
}

// Plays the piece that's waiting for Begin, and waits until its review takes clicks.
export async function playThrough(tab, answers) {
  await tab.click("Begin");
  await answer(tab, answers);
  await tab.wait(1000);
}

// Swaps the one game that's saved for a copy with each of these piece numbers, from the oldest on.
export async function stockBook(tab, numbers) {
  await tab.run((numbers) => {
    const key = Object.keys(localStorage).find((it) => it.includes("book/"));
    const game = JSON.parse(localStorage[key]);
    numbers.forEach((number, i) => {
      const copy = { ...game, serial: i + 1, design: { ...game.design, number } };
      localStorage[i === 0 ? key : `${key}-${i}`] = JSON.stringify(copy);
    });
  }, numbers);
}
