# Follow the Gold Bobbin

A shell game on a lacemaker's pillow. One bobbin carries gold thread. Press **Begin**, and it turns
plain, and the bobbins start to cross and twist, faster and faster. At each pause, click the one that
you think is gold, or type its letter. Escape holds the bobbins still.

At the end, the cloth slides off the lace that they made. It shows the gold thread's true path, the
thread that you followed instead, and the crossing at which your eye most likely jumped. You can
watch that crossing again in slow motion, or copy a link that gives a friend the same piece. There
are three levels, of 8, 12 and 16 bobbins.

The page is HTML and SVG, written in Stet. Stet's pages are experimental, and this one has only been
tried in Chromium.

    stet run --watch                  # serves the page, and needs Node 22.15 or later
    stet prove --thorough
    stet test --thorough --scripts

## An open question

The brief doesn't say what follows a wrong answer. Here you aren't told until the end, so your eye is
taken to go on from the bobbin that you chose. That's the *watched* thread until the next pause. A
wrong answer is explained only by one switch from that thread, made since the last pause. If you keep
to the same wrong thread, the review says that there was no new slip.

## The rules that it keeps

Each proof covers the calls that return. That nothing panics is only tested.

**Every bobbin keeps one thread.**
- Proved, in `pattern.stet`: a bobbin moves only by trading places with a neighbor, with just one of
  the two on top. After any number of rows, no thread has left the pillow, and no two share a place.

**The drawn lace records exactly the crossings that were played, in order.**
- Proved, in `strands.stet`: the list from which the lace and the bobbins are drawn has each thread
  once in each row, doing just what the pattern says.
- Proved, in `game.stet`: a game skips no row, passes no pause without an answer, and ends only when
  every row has been worked.
- The drawing itself is only tested. On generated pieces, the curves cross at the pattern's crossings
  and nowhere else. A page test watches the bobbins through whole games, traces the finished SVG, and
  compares the two.

**A crossing is blamed only if switching threads there leads to your answer. When none does, the
review says so.**
- Proved, in `review.stet` and `blame.stet`, of each pause's verdict: both of those hold, it never
  says that no crossing fits when one does, and a right answer is never faulted.
- Proved: the blamed crossing has the highest score of those that fit. The score is a rule of thumb,
  and is only tested. It favors a crossing where the watched bobbin went underneath, beside other
  crossings, at speed. A tie goes to the later one.
- Turning verdicts into words, rings and colored threads is only tested.

The pattern maker, the replay, holding, the keys, links and the phone layout are only tested. For
sound, just the switch is tested.

## Smaller rules

- The bobbins are also held if you leave the window or open the help.
- Choosing another level gives up the game that's under way. So does a reload.
- Sound is off at first. That choice is all that the page saves.
- The bobbins move even if the device asks for reduced motion, since that's the game.

## The code

It's in `site/src`, with each file's tests and styles beside it.

| Part | Files |
|-|-|
| Rules | `pattern`, `piece`, `game`, `strands`, `blame`, `review` |
| Making a piece | `level`, `design`, `link` |
| Shapes, colors and words | `tension`, `lace`, `fan`, `dye`, `wording` |
| State | `play`, `keys`, `sound` |
| Views | `app`, `working`, `pillow`, `bobbin`, `threads`, `reviewing`, `finished`, `replay`, `help` |

It uses Stet's look, icons, dialog, toasts, tooltips, shortcuts and extra/zoomable. It leaves out
widgets/tabs for the levels, since there an arrow key selects a tab, which would end a game. The help
names its keys in a sentence, since the shortcuts' sheet would have a line for every bobbin.
