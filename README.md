# Follow the Gold Bobbin

This is a shell game on a lacemaker's pillow. You follow one gold thread while the bobbins cross and
twist, faster and faster. Then the lace that they made is uncovered, and shows where you lost it.

It's a web page of HTML and SVG, written in Stet, with no server. Stet's pages are experimental, and
this one has only been tried in Chromium.

## Play a game

You need Stet, and Node 22.15 or later. Run this in the project's folder:

    stet run --watch

1. Open <http://127.0.0.1:8080/?piece=apprentice-6>. Bobbin C carries the gold thread.
2. Press **Begin**. The gold bobbin turns plain, and the work starts. Escape holds it still.
3. At each pause, click the bobbin that you think is gold, or type its letter. This time, answer B,
   F and C.

The review then says:

    You likely lost the gold at row 20.
    2 of 3 right · 104 crossings · piece no. 6

The gold was at G in the second pause, and a ring on the lace marks the crossing that led you to F.
**Watch it again** replays that in slow motion, and **Copy link** lets a friend try the same piece.
The **Sample book** keeps your finished games, and shows how you're doing. There are three levels:
Apprentice has 8 bobbins, Lacemaker 12 and Virtuoso 16.

## The rules

A *piece* is one game's pattern, named by its level and number. A *place* is a lettered spot on the
pillow. A *row* is the crossings that are made at one time, and a *stretch* is the rows from one pause
to the next.

A rule that begins with **Proved** is proved in the file that it names. The rest are only tested.

### Pieces and links

- A link always opens the same piece.
- An address with no `piece` opens a new piece at the level of the book's newest game, or else
  Apprentice.
- If its `piece` names none, even by being empty, the page doesn't guess. It opens a new Apprentice's
  piece, and says so in the place of the progress bars until you press Begin or choose another level.
  That sentence is in view, and covers neither the pillow nor Begin.
- The page chooses a piece for such addresses, "New piece", "Move up" and a level's button. It
  silently tries random numbers until one is *lively*. The pieces are varied, and the gold may start
  anywhere but the outer two places at each side.
- **Proved** (`lively.stet`, `play.stet`): a piece that's picked that way is lively, and has the level
  that was asked for. It's lively just when the gold visits more than half of the places over the
  whole piece, and at least three in each stretch, counting the one where the stretch begins. So the
  gold may end a stretch where it began, but never just goes back and forth between two places.
- A piece that isn't lively, such as `virtuoso-31339`, opens with no message from a link, the book or
  "Same piece again". Its games count like any others.

### The game

- **Proved** (`pattern.stet`): every bobbin keeps one thread. It moves only by trading places with a
  neighbor, so no thread leaves the pillow and no two share a place. The left one is on top in a
  cross, and the right one in a twist.
- **Proved** (`game.stet`): nothing moves during the opening, when the gold is shown, and a game never
  goes back to that. It keeps its piece, skips no row, and ends each row as soon as it has had its
  time. It passes no pause without an answer, and ends only when every row has been worked.
- Once the game has begun, nothing gives the gold away. It fades before anything moves, and no thread
  is colored until the last answer. About six rows of plain lace show below the cloth.
- The bobbins are also held if you open the help or the book, or leave the window, even if it stays
  in view. After any hold, they wait at least 0.7 s before they move.
- Tooltips are off during a stretch, since one would take the Escape that holds the bobbins.
- Choosing another level, opening a kept game or reloading gives up the game that's under way.
- The bobbins move even if the device asks for reduced motion, since that's the game.
- Sound is off at first. When it's on, each row of a game has a clack, which is lower for a cross.
  Replays and opening a kept game are silent.

### Answering

- **Proved** (`game.stet`): a pause records the place that it's given, and no answer changes later.
- A bobbin, its painted letter, its outline, its key and its button all mean the same place.
- A letter can be typed in either case, but not with Ctrl, Alt or Meta held. A key that types in
  another alphabet means the letter that's in its place on a US keyboard. One that types a Latin
  letter means just what it types, so one with an accent answers nothing.
- If the bobbins' heads are under 44 px apart, a pause also offers *letter buttons*, where there's
  room in the window below the question. A question that's beside the pillow has only its own column.
  - **Proved** (`grid.stet`): in a given room, they're laid out whenever they can all be 44 px each
    way. They're never smaller than that, and never overflow it.
  - They come up where "Hold" was, so they ignore any tap that lands before the pause is half a
    second old, however late it lifts. The bobbins and the keys answer at once.

### The verdicts

You learn nothing until the end, so your eye is taken to go on from the bobbin that you chose. The
*watched* thread is the gold in the first stretch, and after that the one that you chose at the last
pause. A crossing *fits* if it's in an answer's stretch, and switching there from the watched thread
leads to that answer. So once you've left the gold, no switch from the gold is considered, as you can
see by answering A and then G in `apprentice-42`.

- **Proved** (`review.stet`): each answer has a verdict, in order. A right one is "On the gold" if you
  were watching the gold, and otherwise "Back on the gold". A wrong one is "Still astray" if you kept
  to the watched thread. Otherwise it's a *slip*, and a crossing that fits is blamed. If none does,
  the verdict is "No crossing to blame".
- **Proved** (`blame.stet`): the crossings that fit are just those of the stretch where the watched
  thread and the chosen one meet. A slip lists each once, with its true row and place, and which
  thread went under.
- **Proved** (`blame.stet`): the one that's blamed has the highest score, and a tie goes to the later
  one. The score is a rule of thumb, which favors going underneath, beside other crossings, at speed.
  None of those lowers it. In rows of up to a second each raises it, if speed differs by 5 ms or more.

### The review

- **Proved** (`strands.stet`): the list from which the lace and the bobbins are drawn has each thread
  once in each row, doing just what the pattern says.
- The drawn lace records exactly the crossings that were played, in order. Its loose ends are lettered
  by place, and each pause's line names the row that it follows.
- **Proved** (`dye.stet`): whatever you answered, all of the gold thread is dyed gold, and no other
  is. For each slip, the watched thread is pink up to it, unless that's the gold, and the chosen one
  is pink from it on. Both take in the slip's row. Where you were still astray, your thread is pink
  for the whole stretch. Nothing else is pink.
- **Proved** (`dye.stet`): a thread's end is pink only while your eye is on it. The eye passes from
  the watched thread to the chosen one halfway through the slip's row. After a stretch's last row, an
  end is pink just when you chose it and the verdict is a slip or "Still astray".
  - That goes for the lace's last loose ends, and for a replay's bobbins and the threads that they
    hang by. So a replay never has two pink bobbins, apart from a fade. No loose end before the first
    row is pink.
- A perfect game offers the next level, if there is one.
- "Copy link" gives a notice, which lasts 5 s, or until it's closed if the browser refused the copy.
  It goes as soon as you leave that review, so it never covers a game. Looking in the book isn't
  leaving.

### The sample book

- Every finished game, from any tab or visit, goes in exactly once, at its last answer. If the browser
  won't save it, its review says so, and the book is unchanged. The book and the choice of sound are
  all that the page saves, and neither leaves this browser.
- "Newest" goes by the order in which games were finished, whatever the clock said. A game keeps the
  local date on which it was finished.
- **Proved** (`book.stet`): each stored game is in the book once, or is pushed out, or is counted as
  unreadable. The book has at most 100, newest first. One is only pushed out of a full book, and never
  while an older one stays. A new game's record has the piece, answers and date that it's given, and
  is newer than all the rest.
- A damaged game is left out and counted, until the book is emptied. It takes none of the 100 places,
  and makes nothing a repeat. Damage that leaves another possible game can't be noticed.
- **Proved** (`book.stet`): a new game is a *repeat* just when the book already has one of that level
  and number. Any other is a *first try*.
  - It stays a repeat even if the earlier game is pushed out. Two tabs that finish the same piece
    within a few milliseconds may both have first tries.
- **Proved** (`figures.stet`): the figures count only first tries. Each level totals its newest ten,
  and the ten before. *Clear slips*, which only one crossing fits, are counted over the whole book, by
  whether the watched thread went under or over. So adding a repeat changes no figure, unless it
  pushes a game out.
  - A line of figures with nothing to count is left out.
- A page has twelve games, and the left and right arrows, Home and End turn the pages. No key reaches
  the game from there. Even a full book opens in under a second.
- Choosing a game reopens just the lace, answers and verdicts that it had, which agree with its
  picture and the figures. The level, the address and the review's buttons then mean that piece.
  - **Proved** (`game.stet`, `book.stet`): a reopened game has the piece and answers that it's given,
    and its score counts the answers that its review calls right.
- **Proved** (`game.stet`): a kept game is marked for covering just when it has the crossings of this
  tab's game, from Begin to the last answer. That takes in other numbers with the very same crossings,
  such as `apprentice-96` and `apprentice-100`.
  - A covered game has no picture, and can't be opened. Other tabs' books aren't covered.
- **Proved** (`app.stet`): the function that empties the book is only called after a yes to a
  question.
  - Emptying it leaves the sound and the game on screen alone.

### Windows and themes

- In a window that's over 640 px wide and too short for the words to go below the pillow, as on a
  phone on its side, the progress bars, the words and their button go beside it, without shrinking
  the bobbins. With a font under 16 px, that width is 40rem.
- At 844 by 390, with the browser's font at 16 to 24 px, the bobbins, their letters, the words and
  their button are all in view from the opening to the last pause. Above 16 px the text is larger, and
  the title may be out of view, since the page scrolls to the game when a piece opens, the phone is
  turned or the font changes.
- The finished lace lies on its side in a wide window, and otherwise hangs as it was made.
- In a high-contrast theme, every drawing keeps its colors and has a dark ground.

## What's proved, and what's only tested

    stet prove --thorough
    stet test --thorough --scripts    # needs Chromium

The proofs cover how moves, verdicts, colors and figures are worked out. What feeds that code and what
shows its answers are only tested: clicks and keys, counting time from frames, measuring the window,
the browser's storage, reading a game back from it, and all drawing and wording. So is the
pattern maker, and that every way to a new piece goes through the picker and soon finds a lively one.
Of the late tap's rule, it's only proved that no click is allowed until the wait is marked as over.

It's proved that weaving a pattern and reviewing a game always end, and that neither they nor
answering with a place on the pillow can panic. Elsewhere a proof covers the calls that return. That a
picked piece is lively, has its gold on the pillow and has its pauses in order is checked on every
call. The proof about emptying the book rests on Stet's experimental model of a page.

The page tests play whole games, watch the bobbins and trace the drawn lace, and work each verdict out
again from that. The book saves only a piece's name and your answers, so kept games, like links, rest
on the fingerprints of about 600 pieces in `link.tests`.

The scripts in `test/` try what a page test can't, such as colors, fades, sound, fonts, keyboards and
a crash of the browser. Each says at its top what it checks. They use headless Chromium, which
emulates the devices, and most read styles and not pixels. No real phone is tried, and nor is
switching to another app.

## The code

It's in `site/src`, with each file's tests and styles beside it.

| Part | Files |
|-|-|
| The game's rules | `pattern`, `piece`, `game`, `strands`, `blame`, `review` |
| The book's rules | `book`, `figures` |
| The letter buttons' rules | `grid`, `late_tap` |
| Making a piece | `level`, `design`, `lively`, `link` |
| Shapes, colors and words | `tension`, `lace`, `trim`, `fan`, `dye`, `uncovered`, `wording` |
| State | `play`, `shelf`, `keys`, `sound`, `copying` |
| Following the window | `windows`, `framing`, `room` |
| Views | `app`, `working`, `keypad`, `pillow`, `bobbin`, `threads`, `reviewing`, `finished`, `replay`, `help` |
| The book's views | `leafing`, `swatch`, `standing` |

The four `.tests` files in `site/src/support` hold no tests, only helpers. `player` plays the page,
`watching` reads crossings off it, `stocking` fills its book, and `samples` makes pieces. Only
`samples` uses the page's own code. The scripts' helpers are in `test/support`.

The page uses Stet's look, icons, dialog, toasts, tooltips, shortcuts, list_keys and extra/zoomable.
It leaves out widgets/tabs for the levels, since there an arrow key selects a tab, which would end a
game, and extra/data_table for the book, which has no columns. The help names its keys in a sentence,
since the shortcuts' sheet would have a line for every bobbin. A damaged link's sentence isn't a
toast, since on a phone that could lie over Begin.
