# Follow the Gold Bobbin

A shell game on a lacemaker's pillow. One bobbin carries gold thread. Press **Begin**, and it turns
plain, and the bobbins start to cross and twist, faster and faster. At each pause, click the one that
you think is gold, or type its letter. Escape holds the bobbins still.

At the end, the cloth slides off the lace that they made. It shows the gold thread's true path, the
thread that you followed instead, and the crossing at which your eye most likely jumped. You can
watch that crossing again in slow motion, or copy a link that gives a friend the same piece. There
are three levels, of 8, 12 and 16 bobbins.

The **Sample book** keeps your newest 100 finished games, opens their reviews again, and shows how
you're doing. It never leaves this browser.

The page is HTML and SVG, written in Stet. Stet's pages are experimental, and this one has only been
tried in Chromium.

    stet run --watch                  # serves the page, and needs Node 22.15 or later
    stet prove --thorough
    stet test --thorough --scripts    # needs Chromium

## The rules that it keeps

The proofs cover how the game's moves, verdicts and figures are worked out. Passing your clicks and
keys to that code, and showing its answers on the screen, is only tested.

A *place* is a lettered spot on the pillow. A *row* is the crossings that are made at one time, and a
*stretch* is the rows from one pause to the next. The *watched* thread is the gold in the first
stretch, and after that the one that you chose at the last pause.

**Every piece that the page chooses for you is lively.**
- The gold *visits* a place if it's there at the start or at the end of a row. A piece is *lively* if
  both of these are true, and otherwise it's *dull*:
  - Over the whole piece, the gold visits more than half of the places: at least 5 of an Apprentice's
    8, 7 of a Lacemaker's 12, or 9 of a Virtuoso's 16.
  - In each stretch, it visits at least three places, counting the one where the stretch begins. It
    may end where it began.
- That goes for "New piece", "Move up", a level's button, an address with no `piece` and a damaged
  link. The page tries random numbers until one is lively, and says nothing of it. No number's piece
  changes.
- A dull piece that you ask for by name still opens, with no message, and its games count in the
  figures like any others. That goes for a link, as to `virtuoso-31339`, a kept game, and "Same piece
  again" after either.
- Proved, in `lively.stet`: the page's test for a lively piece says yes just when both are true. In a
  piece that passes it, no stretch has the gold only going back and forth between two places.
- Proved, in `play.stet`: a piece that's picked this way has the level that was asked for, and passes
  that test, which is run on every pick.
- It's only tested that all five of those pick their piece this way, that a lively number turns up,
  and that pieces stay varied: of 200 at each level, at least 190 differ, and the gold starts on every
  letter but the outer two at each side. Over four numbers in five are lively, so there's no wait.

**Every bobbin keeps one thread.**
- Proved, in `pattern.stet`: a bobbin moves only by trading places with a neighbor. The left one is
  on top in a cross, and the right one in a twist. After any number of rows, no thread has left the
  pillow, and no two share a place.

**The drawn lace records exactly the crossings that were played, in order.**
- Proved, in `strands.stet`: the list from which the lace and the bobbins are drawn has each thread
  once in each row, doing just what the pattern says.
- Proved, in `game.stet`: a game keeps its piece, skips no row, and ends each row as soon as it has
  had its time. It passes no pause without an answer, and ends only when every row has been worked.
  Counting that time from the browser's frames is only tested, and so is how far through its row a
  moving bobbin is drawn.
- The drawing itself is only tested. On generated pieces, the curves cross at the pattern's crossings
  and nowhere else. At each level, a page test watches the bobbins through a whole game, traces the
  finished SVG, and compares the two. On an Apprentice's piece, the rows on the pillow, the loupes
  and a replay are compared with that SVG too.

**Once the game has begun, nothing gives the gold away.**
- Proved, in `game.stet`: nothing moves during the opening, when the gold is shown, and a game never
  goes back to that.
- That the page then hides the gold is only tested. No thread is colored until the last answer,
  however the game is held, and two pieces that differ only in their gold have the same words and
  poses once the bobbins move.
- The gold has faded from the bobbin, its glow and its thread before anything moves. `test/fade.mjs`
  checks that in `apprentice-42`: at the first frame in which a bobbin has moved, every part of E has
  the same styles as the others.
- Proved, in `game.stet`: from Begin to the last answer, a kept lace is marked for hiding if it has
  this game's crossings. No other is, and none at any other time. That the book then covers it and
  won't open it is only tested. Another tab's book doesn't know of this game, and isn't covered.

**Your answer is the bobbin that you point to.**
- Proved, in `game.stet`: a pause records the place that it's given, and no answer changes later.
- That a bobbin, its painted letter, its outline and its key all mean that place is only tested. The
  letters and the pointer are tried in Chromium, on every bobbin of every level.
- Proved, in `grid.stet`: in a given room, the letter buttons are laid out whenever they can all
  fit at 44 px each way. They're never smaller than that, and never overflow it. Measuring the room
  and deciding that the buttons are needed are only tested, in ten windows, and so is what each
  button answers.

**A tap on the place of "Hold", up to half a second after it has gone, never gives an answer.**
- For the first half second of each pause, the letter buttons give no answer, and such a tap isn't
  remembered. A tap goes by when it lands, however late it lifts. The bobbins and the keys answer at
  once.
- This is only tested, with fingers and the mouse, in four windows.

**The lace is uncovered with its true gold path.**
- Proved, in `dye.stet`: whatever you answered, all of the gold thread is dyed gold, and no other is.
  Pink goes only on a thread that you watched, up to the slip, or that you chose, from the slip on.
  Neither length is left out, and both include the slip's row. Where you kept to a wrong thread, it
  runs for the whole stretch.
- Gold, pink and plain thread are shown in those three colors. The page tests know a thread's color
  by its label. `test/colors.mjs` checks each label's exact color in one game: on the pillow, and in
  the lace, the loupes, the legend and a replay. It wouldn't notice something drawn over them.
- In a high-contrast theme, every drawing keeps its colors and has a dark ground. `test/contrast.mjs`
  checks that on white and on black, from pictures of each screen of one game.

**A replay never has two pink bobbins, apart from a fade. If it ends with one, you chose that one.**
- Until halfway through the slip's row, the pink bobbin is the one that you watched, or none if that
  was the gold. From halfway on, it's the one that you chose. The thread that it hangs by is pink
  with it. The lace's own rows have both threads pink in a slip's row, so that the line is unbroken.
- No loose end before the first row is pink. After the last, only your last answer's is, and only if
  that verdict is a slip or "Still astray".
- Proved, in `dye.stet`: the thread that your eye is on changes as above, and no other thread's end
  is pink. Once a stretch's last row is done, a thread's end is pink just when you chose it and the
  verdict is one of those two.
- That a replay, the lace and the loupes ask about the right moment is only tested, and so are the
  loose ends before the first row. `auditing.tests` moves each replay's slider both ways and reads
  every loose end, in seven games that end in every verdict.

**A crossing is blamed only if switching threads there leads to your answer. When none does, the
review says so.**
- A crossing *fits* if it's in that answer's stretch, and switching there from the watched thread
  leads to the answer. So once you've left the gold, a switch from the gold isn't considered.
- Proved, in `review.stet` and `blame.stet`: the review has a verdict for each answer, in order. A
  right answer is never faulted. It's "on the gold" if you were watching the gold, and otherwise "back
  on the gold". A wrong one is "Still astray" if you kept to the watched thread. Otherwise a crossing
  that fits is blamed, or if there's none, the verdict is "No crossing to blame".
- Proved: the crossings that fit are just those of that stretch where the watched thread and the
  chosen one meet. A slip lists each of them once, with its true row and place, and which thread went
  under.
- Proved: the blamed crossing has the highest score of those that fit, and a tie goes to the later
  one. The score is a rule of thumb, which favors a crossing where the watched bobbin went
  underneath, beside other crossings, at speed. It's proved that none of those lowers it. In rows
  of up to a second, each raises it, though speed has to differ by 5 ms to be sure of that.
- Turning verdicts into words, rings and pins is only tested. `auditing.tests` works out every card,
  ring, pin and color from the drawn lace, for four games that take in every level and verdict.

**Nothing that's left from a review ever covers a game.**
- "Copy link" gives a notice, which lasts 5 s, or until it's closed if the browser refused the copy.
  Either goes as soon as you leave its review, by any way. Just looking in the book doesn't leave it.
- This is only tested. `test/notice.mjs` leaves by each way, even before the browser has answered.

**A link always opens the same piece.**
- This is only tested. `link.tests` has fingerprints of about 200 pieces of each level, so a change
  to the pattern maker, the levels or Stet's random numbers fails there.

**A link opens the piece that it names, or says that it can't.**
- If the address has a `piece` that names none, even an empty one, the page doesn't guess. It opens a
  new Apprentice's piece, and says so in the place of the empty progress bars, until you press Begin
  or choose another level.
- This is only tested, on generated links. In seven windows, a test sees that the sentence is in view,
  and covers neither the pillow nor Begin.

**Every finished game is in the book exactly once, until 100 newer ones push it out or you empty the
book, unless you're told that it couldn't be saved or read.**
- Proved, in `book.stet`: each stored game is in the book once, or is pushed out, or is counted as
  unreadable. The book has at most 100, newest first. One is only pushed out of a full book, and
  never while an older one stays. That a sound game is read back as it was saved, and isn't counted
  as unreadable, is only tested.
- Proved: a new game's record has the piece, answers and date that it's given, counts as newer than
  all in the book, and is a repeat just when the book has a game of that level and number.
- Proved, in `app.stet`: the function that empties the book is only called after a yes to a question.
  Stet's proofs about a page's handlers are experimental.
- Reading and writing the browser's storage is only tested. That includes saving at the last answer
  and no other time, and deleting only the games that are pushed out. The tests take in two tabs, a
  full browser and fifteen kinds of damage. Damage that leaves another possible game, such as an
  answer of B for A, can't be noticed.
- Each game has a key of its own, so no tab saves over another's. If two tabs finish the same piece
  within a few milliseconds, both are kept, but both may be first tries. `test/crash.mjs` kills
  Chromium a second after a game, and again after the book is emptied, and loses neither change.

**A kept game reopens with just the lace, answers and verdicts that it had, and the book's pictures
and figures agree with those reviews.**
- The book saves a piece's level and number, and your answers. The rest is worked out again by the
  review's own code, so this rests on a link always opening the same piece.
- Proved, in `game.stet` and `book.stet`: a reopened game has the piece and answers that it's given,
  and a game's score counts the pauses at which its review has the answer on the gold.
- Proved, in `figures.stet`: a level's totals are those of its newest ten first tries, and of the ten
  before. The clear slips are the first tries' slips that have one suspect, by which way it went.
  Adding a repeat changes no figure, unless it pushes a game out.
- What the book shows is only tested. At each level, a test compares a reopened review and its
  picture with the first review, and another adds up ten reviews' cards to check the figures.

It's proved that weaving a pattern and reviewing a game's answers always end, and that neither they
nor answering with a place on the pillow can panic. Elsewhere a proof covers the calls that return,
and that nothing panics is only tested. That a new piece has its gold on the pillow and its pauses in
order is checked at run time.

The pattern maker, the replay, holding, the keys, the lace's labels and the phone layout are only
tested. For sound, just the switch is tested, and that opening a kept game is silent.
`test/book.mjs` checks that a book of 100 Virtuoso's pieces opens with under a second's work. It
took about 0.2 s.

A page test can't see colors, fades or the window's focus, or change the font's size, the keyboard or
the clipboard's answer. So the scripts in `test/` open the built site in headless Chromium, where
fonts, themes and keyboards are emulated. Most read the styles that it has worked out, and not its
pixels, in one size of window. The page runs on their clock, which moves frames, timers and fades
together, 20 ms at a time. `test/focus.mjs` checks that losing the focus holds the bobbins while the
window stays in view. There an iframe takes the focus, which gives the window a real `blur`. Switching
to another app isn't tried.

## The sample book

- A game goes in at its last answer, and one that's given up doesn't. The book has the newest 100
  from all of this browser's tabs and visits. "Newest" goes by the order in which they were finished,
  whatever the clock said. A game's date is the local one when it was finished, and stays that.
- If the book already had a game of that level and number, the new one is a "Repeat" for good, even
  if it pushes that game out. The rest are first tries.
- A page has twelve games, newest first. The left and right arrows, Home and End turn the pages.
  Choosing a game opens its review, and the level, the address and the review's buttons then mean
  that piece. That gives up any game that's under way.
- Only first tries count in the figures. Each level totals its newest ten, and the ten before those.
  A *clear slip* is one that only one crossing fits, and those are counted over the whole book. A
  line with nothing to count is left out.
- Opening the book holds the bobbins, and its keys don't reach the game. From Begin until the last
  answer, games of the piece that this tab is playing have no picture and can't be opened. That goes
  for another number that happens to have the very same crossings too, as `apprentice-96` and
  `apprentice-100` do, since the gold could be traced on its picture.
- An address with no `piece` opens a new piece at the level of the newest game, or else Apprentice.
- If the browser won't save a game, its review says so, and the book stays as it was.
- A saved game that's damaged is left out and counted. It takes none of the 100 places, makes nothing
  a repeat, and stays until the book is emptied.
- "Empty the book" asks first, and leaves the sound choice and the game on screen alone.

## Smaller rules

- You learn nothing until the end, so your eye is taken to go on from the bobbin that you chose.
  That's the *watched* thread until the next pause. A wrong answer is explained only by one switch
  from that thread, made since the last pause. If you keep to the same wrong thread, the review says
  that there was no new slip. It doesn't fall back on the gold's crossings, so it can find "No
  crossing to blame" where a switch from the gold would fit, as for A and then G in `apprentice-42`.
- About six rows of plain lace show below the cloth, since seeing the lace form is part of the
  pleasure.
- The bobbins are also held if you leave the window, even if it stays in view, or open the help.
  After any hold, they wait at least 0.7 s before they move.
- A bobbin's letter can be typed in either case. A key that types in another alphabet means the
  letter that's in its place on a US keyboard. A key that types a Latin letter means just what it
  types, wherever it is, so one with an accent answers nothing. Nor does any key with Ctrl, Alt or
  Meta held. `test/keyboards.mjs` tries ten keyboards.
- At a pause, if the bobbins' heads are under 44 px apart, their letters are also offered as buttons
  of at least 44 px each way, so long as all of them fit in the window below the question. Where the
  question is beside the pillow, they have to fit in its column.
- In a window that's over 640 px wide and too short to have them below the pillow, as on a phone on
  its side, the progress bars, the words and their button go beside it. The bobbins are no smaller for
  that.
- At 844 by 390, with the browser's font at any size from 16 to 24 px, the bobbins, their letters, the
  words and their button are all in view together, from the opening to the last pause, without your
  scrolling. Above 16 px, the title and the buttons beside it may be scrolled out of view, and the
  text stays larger than at 16. The page scrolls to the game when a piece opens, the phone is turned
  or the font changes. `test/large_text.mjs` tries each size, and `test/large_text_games.mjs` plays
  whole games at 18, 20 and 24 px.
- The finished lace has its loose ends lettered by place, at both ends, and each pause's line names
  the row that it follows.
- Tooltips are off during a stretch, since one would take the Escape that holds the bobbins.
- Choosing another level gives up the game that's under way. So does a reload.
- Sound is off at first. That choice and the sample book are all that the page saves.
- The bobbins move even if the device asks for reduced motion, since that's the game.

## The code

It's in `site/src`, with each file's tests and styles beside it. The four `.tests` files in
`site/src/support` hold no tests, only the helpers that tests share.

| Part | Files |
|-|-|
| Rules | `pattern`, `piece`, `game`, `strands`, `blame`, `review`, `grid`, `late_tap` |
| The book's rules | `book`, `figures` |
| Making a piece | `level`, `design`, `lively`, `link` |
| Shapes, colors and words | `tension`, `lace`, `trim`, `fan`, `dye`, `uncovered`, `wording` |
| State | `play`, `shelf`, `keys`, `sound`, `copying` |
| Views | `app`, `working`, `windows`, `framing`, `keypad`, `room`, `pillow`, `bobbin`, `threads`, `reviewing`, `finished`, `replay`, `help` |
| The book's views | `leafing`, `swatch`, `standing` |

It uses Stet's look, icons, dialog, toasts, tooltips, shortcuts, list_keys and extra/zoomable. It
leaves out widgets/tabs for the levels, since there an arrow key selects a tab, which would end a
game, and extra/data_table for the book, which is pictures in one order and has no columns. The help
names its keys in a sentence, since the shortcuts' sheet would have a line for every bobbin. A
damaged link's sentence isn't a toast, since on a phone that could lie over Begin.
