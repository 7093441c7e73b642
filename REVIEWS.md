# Reviews

## 8 January 2027, at a45bcbe

One small bug was found. Nothing was wrong with the lace, the verdicts, lively pieces or the book.

### The bug: on a phone, a tap that's just too late for "Hold" answers the pause

- **Input.** With touch, in a window of 844 by 390, open `/?piece=virtuoso-42` and tap Begin. Tap the
  middle of "Hold" as the first stretch ends, so that the tap lands 0.12 s after the pause comes.
- **Right answer.** The question stays open. The player was reaching for "Hold", and has had no time
  to see that it's gone. README.md says "Your answer is the bobbin that you point to".
- **What it did.** The letter buttons had taken the place of "Hold", so it recorded P, said "Keep your
  eye on P." and went on. The gold was at I. The answer can't be changed, and the review ("You lost
  the gold before pause 1.") and the book's figures both counted it against the player.
- A tap 0.25 s late answered too, there, in `lacemaker-42`, and upright at 390 by 664. The same spot
  was harmless at 390 by 800, 390 by 844 and 360 by 700, as was a finger that was down before the pause.

### For the owner to decide

README.md gives these as rules or gaps. Each was tried, and does what it says.

1. **Should a dull piece still play when it's asked for by name?** `/?piece=virtuoso-31339` opens with
   no message, and J, J, I, I, J puts "Last 1: 5 of 5 right" in the figures. That's the flattery that
   the ticket complains of. It could still open, and be left out of the figures.
2. **Should a piece whose answers you've seen ever count as a first try?** It does if the earlier game
   isn't in the book. With storage full, finish `apprentice-6` and read its review. Free some room,
   press "Same piece again" and answer B, G, C: the figures have "3 of 3 right". Two tabs that finished
   `apprentice-1` in the same instant both counted, too.
3. **Should opening a kept game ask before it gives up the one under way?** One click on a picture in
   the book ends a held game for good, and nothing in the book warns of that.
4. **Should blame fall back on the gold's crossings?** In `apprentice-42`, A and then G gives "No
   crossing to blame" at pause 2, though leaving the gold at row 17 leads to G.
5. **Should another tab's book be covered?** It shows the gold's path in the piece that's being played.
   That only matters in a repeat, or for another number with the same crossings.

### What was tried

All of it was in the built site, in headless Chromium. No real phone or other browser was tried.

- 90 games of pieces that the page chose, 30 at each level, with mixed right and wrong answers. A
  separate checker followed the bobbins by their drawn poses alone. Every piece was lively, and no
  thread was gold during play. All 360 verdicts, their rows, letters and counts of crossings that fit,
  and the book's totals for each level agreed with it.
- Real key presses, clicks and taps: Caps Lock, double taps, and keys while the help, the book or its
  question was open, or another tab emptied the book.
- 23 odd links, such as bad escapes, huge numbers and two `piece`s.
- The book: 14 altered records, storage that's full or blocked, the 101st game, reopening the oldest,
  closing the tab just after a game or after emptying, and going Back to a tab after emptying.
- The letter buttons in 272 sizes of window, at two levels, and each screen at 844 by 390.
