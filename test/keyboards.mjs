#!/usr/bin/env node
// The letter keys work on any keyboard. A page test can't say where a key is, apart from what it types.
import assert from "node:assert/strict";

import { withTab } from "./support/chromium.mjs";
import { waitForPause } from "./support/player.mjs";

const [alt, ctrl, meta, shift] = [1, 2, 4, 8];

const places = "ABCDEFGHIJKLMNOPQRSTUVWXYZ";

// What each keyboard types in the places of A to Z. Some keys type a vowel's mark, or two letters.
const otherAlphabets = {
  russian: "ф и с в у а п р ш о л д ь т щ з й к ы е г м ц ч н я",
  greekWithShift: "Α Β Ψ Δ Ε Φ Γ Η Ι Ξ Κ Λ Μ Ν Ο Π : Ρ Σ Τ Θ Ω ΅ Χ Υ Ζ",
  hebrew: "ש נ ב ג ק כ ע י ן ח ל ך צ מ ם פ / ר ד א ו ה ' ס ט ז",
  arabic: "ش لا ؤ ي ث ب ل ا ه ت ن م ة ى خ ح ض ق س ف ع ر ص ء غ ئ",
  hindi: "ो व म ् ा ि ु प ग र क त स ल द ज ौ ी े ू ह न ै ं ब ॆ",
  thai: "ฟ ิ แ ก ำ ด เ ้ ร ่ า ส ท ื น ย ๆ พ ห ะ ี อ ไ ป ั ผ",
  korean: "ㅁ ㅠ ㅊ ㅇ ㄷ ㄹ ㅎ ㅗ ㅑ ㅓ ㅏ ㅣ ㅡ ㅜ ㅐ ㅔ ㅂ ㄱ ㄴ ㅅ ㅕ ㅍ ㅈ ㅌ ㅛ ㅋ",
};
const latin = {
  french: "q b c d e f g h i j k l , n o p a r s t u v z x y w",
  turkishF: "u ç v e ğ a ü t n k m l s z h p f ı i o r c g ö d j",
  dvorak: "a x j e . u i d c h t n m b r l ' p o y g k , q f ;",
  odd: "é ß Dead ø € ª ñ Process ə \u0301 ẹ ł µ Unidentified œ þ é á à ï ô ǵ ḿ ń č ď",
};

await withTab("/", async (tab) => {
  async function begin(piece) {
    await tab.visit(`/?piece=${piece}`);
    await tab.click("Begin");
  }

  // Presses the key that's in the place of this US letter, and gives the answer that it made, if any.
  async function press(key, place, modifiers = 0) {
    const answers = () => [...document.querySelectorAll(".answered, .outcome")].map((it) => it.textContent);
    const before = await tab.run(answers);
    for (const type of ["keyDown", "keyUp"]) {
      await tab.send("Input.dispatchKeyEvent", { type, key, code: `Key${place}`, modifiers });
    }
    await tab.wait(20);
    return (await tab.run(answers))[before.length]?.replace("You chose ", "")[0];
  }

  async function expectAnswer(expected, key, place, modifiers = 0) {
    const given = await press(key, place, modifiers);
    assert.equal(given, expected, `"${key}" in the place of ${place} answered ${given ?? "nothing"}.`);
  }

  for (const [typed, modifiers] of [["ипс", 0], ["ИПС", shift], ["βγψ", 0]]) {
    await begin("apprentice-6");
    for (const [pause, place] of [..."BGC"].entries()) {
      await waitForPause(tab);
      for (const held of [ctrl, alt, meta]) await expectAnswer(undefined, typed[pause], place, modifiers | held);
      await expectAnswer(place, typed[pause], place, modifiers);
    }
    assert.match(await tab.run(() => document.querySelector(".headline p").textContent), /^3 of 3 right/);
  }

  await begin("apprentice-6");
  await waitForPause(tab);
  await expectAnswer(undefined, "я", "Z");
  await expectAnswer("F", "а", "F");
  await waitForPause(tab);
  await expectAnswer(undefined, "q", "A");
  await expectAnswer(undefined, "ğ", "E");
  await expectAnswer("A", "a", "Q");

  // An answer takes a pause, so each keyboard tries all of its keys that mean no bobbin, and five
  // that do. Those begin at another place each time.
  for (const [turn, [name, layout]] of Object.entries({ ...otherAlphabets, ...latin }).entries()) {
    const keys = layout.split(" ").map((key, i) => {
      const meant = name in latin ? key : places[i];
      const bobbin = /^[a-p]$/i.test(meant) ? meant.toUpperCase() : undefined;
      return [bobbin, key, places[i], name.endsWith("Shift") ? shift : 0];
    });
    await begin("virtuoso-42");
    await waitForPause(tab);
    for (const key of keys.filter(([meant]) => !meant)) await expectAnswer(...key);

    const answering = keys.filter(([meant]) => meant);
    for (let pause = 0; pause < 5 && answering.length > 0; pause++) {
      await waitForPause(tab);
      await expectAnswer(...answering[(3 * turn + 1 + 3 * pause) % answering.length]);
    }
  }
});
