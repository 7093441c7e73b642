# Reviews

## 8 January 2027, at a45bcbe

One small bug was found. Nothing was wrong with the lace, the verdicts, lively pieces or the book.

### The bug: on a phone, a tap that's just too late for "Hold" answers the pause

- **Input.** With touch, in a window of 844 by 390, open `/?piece=virtuoso-42` and tap Begin. Tap the
  middle of "Hold" as the first stretch ends, so that the tap lands 0.12 s after the pause comes.
- **Right answer.** The question stays open. The player was reaching for "Hold", and has had no time
  to see that it's gone. README.md says "Your answer is the bobbin that you point to".
- **What it did.** The letter buttons had taken the place of "Hold", so it recorded P, said "Keep your
  eye on P." and went on. The gold was at I. The answer can't be changed, and the review ("You lost
  the gold before pause 1.") and the book's figures both counted it against the player.
- A tap 0.25 s late answered too, there, in `lacemaker-42`, and upright at 390 by 664. The same spot
  was harmless at 390 by 800, 390 by 844 and 360 by 700, as was a finger that was down before the pause.

### For the owner to decide

README.md gives these as rules or gaps. Each was tried, and does what it says.

1. **Should a dull piece still play when it's asked for by name?** `/?piece=virtuoso-31339` opens with
   no message, and J, J, I, I, J puts "Last 1: 5 of 5 right" in the figures. That's the flattery that
   the ticket complains of. It could still open, and be left out of the figures.
2. **Should a piece whose answers you've seen ever count as a first try?** It does if the earlier game
   isn't in the book. With storage full, finish `apprentice-6` and read its review. Free some room,
   press "Same piece again" and answer B, G, C: the figures have "3 of 3 right". Two tabs that finished
   `apprentice-1` in the same instant both counted, too.
3. **Should opening a kept game ask before it gives up the one under way?** One click on a picture in
   the book ends a held game for good, and nothing in the book warns of that.
4. **Should blame fall back on the gold's crossings?** In `apprentice-42`, A and then G gives "No
   crossing to blame" at pause 2, though leaving the gold at row 17 leads to G.
5. **Should another tab's book be covered?** It shows the gold's path in the piece that's being played.
   That only matters in a repeat, or for another number with the same crossings.

### What was tried

All of it was in the built site, in headless Chromium. No real phone or other browser was tried.

- 90 games of pieces that the page chose, 30 at each level, with mixed right and wrong answers. A
  separate checker followed the bobbins by their drawn poses alone. Every piece was lively, and no
  thread was gold during play. All 360 verdicts, their rows, letters and counts of crossings that fit,
  and the book's totals for each level agreed with it.
- Real key presses, clicks and taps: Caps Lock, double taps, and keys while the help, the book or its
  question was open, or another tab emptied the book.
- 23 odd links, such as bad escapes, huge numbers and two `piece`s.
- The book: 14 altered records, storage that's full or blocked, the 101st game, reopening the oldest,
  closing the tab just after a game or after emptying, and going Back to a tab after emptying.
- The letter buttons in 272 sizes of window, at two levels, and each screen at 844 by 390.

## 8 January 2027, a second look, at 1becd06

One small bug was found. No code has changed since the review above, so its bug and questions stand.

### The bug: on a phone on its side, the notice from "Copy link" hides Begin in the next game

- **Input.** With touch, in a window of 844 by 390, finish `/?piece=virtuoso-42`. Tap "Copy link", and
  a second later "Same piece again".
- **Right answer.** Begin is in view. The ticket asks for the words and their button to be wholly in
  view in that window "from the opening to the last pause", and README.md says that they are. It also
  keeps a damaged link's sentence out of a toast for this very reason.
- **What it did.** "Copied. Whoever opens it gets this same piece." covered all of Begin, so the
  screen showed no way to start, and a tap on Begin's place did nothing. It went after about 5 s.
- If the browser refuses the copy, that notice stays until it's closed by hand. It covers all of Begin
  there, and the middle of it upright at 390 by 664. After "New piece" it still gives the old piece's
  link, and at a pause it lies over most of the letter buttons, in both windows.

### For the owner to decide

1. **Should the lace be legible in a light high-contrast theme?** With forced colors on white, finish
   `apprentice-6`. The finished lace loses its dark ground, so its plain threads and their letters are
   cream on white, and can hardly be seen. The pillow, the loupes and a dark theme are fine.
2. **Should a phone on its side work with large text?** With the browser's font size at 24 px, at 844
   by 390, the words go below the pillow, though README.md says beside it over 640 px. The page opens
   scrolled to Begin, with the bobbins' heads and threads above the top of the window.
3. **Should the letter keys work on a keyboard that isn't Latin?** With Russian or Greek key presses,
   the keys marked A, B, C and so on do nothing at a pause. The bobbins can still be clicked.

### What was tried

All of it was in the built site, in headless Chromium, with touch, themes and keyboards emulated. No
real phone or other browser was tried. Nothing else was wrong.

- 96 replays from 24 kept games, of every level and verdict. Each ended with the gold and pink bobbins
  that its card names. In all 51 slips, the row, letters, turn and upper bobbin agreed with the card.
- About 2,100 random clicks, taps, keys, scrolls and changes of window, which finished 37 games. There
  was no panic, each game was saved once, no gold showed during play, and the letter buttons never
  covered the pillow or the question.
- Double taps on "Empty the book", "Got it" and "Close", and taps outside a dialog at a pause. None
  emptied the book or gave an answer, even at 568 by 320, where "Empty it" comes up under the finger.
- A full book that was open in a second window while the first saved a game, and then emptied it.
- A game's date in four time zones, from UTC-12 to UTC+14, and a damaged sound setting.
- Whole games in real time, also with reduced motion, and with the processor six times slower, which
  made the stretches 15% to 30% longer. Leaving for another page and coming Back held the game.
- French and Turkish keys, letters with Ctrl, Alt or Meta, holding by Tab and Space, and swiping and
  zooming the finished lace.
