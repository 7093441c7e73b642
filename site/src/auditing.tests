// Checks a whole review as a doubting player would, by following threads through the drawn lace.
// It uses none of the page's own code.
import test_tabs { BrowserTab, css, wait }

import ./support/player {
  answer, bobbin_dye, center_of, gold_thread, heading, letters, letters_in, numbers_of, open_piece,
}
import ./support/watching { Stroke, crossings_in, loose_ends, trace_lace }

with test_tabs

// One stretch of the traced lace. `watched` and `chosen` are threads, and `meetings` has the rows
// in which they cross.
data Leg { pause: Int, from: Int, to: Int, watched: Int, chosen: Int, meetings: List<Int> }

// The threads from left to right, below this row.
fn order_below(row: [Stroke]) -> List<Int> {
  List.filled_by(row.size, thread => thread).sorted_by(thread => row[thread].bottom.0)
}

fn letter_below(row: [Stroke], thread: Int) -> Text {
  letters[order_below(row).find(thread) else panic("no such thread")]
}

fn cross(a: Stroke, b: Stroke) -> Bool { (a.top.0 < b.top.0) != (a.bottom.0 < b.bottom.0) }

fn legs_of(lace: [List<Stroke>], gold: Int, lengths: [Int], answers: [Text]) -> List<Leg> {
  var legs = List<Leg>(), from = 0, watched = gold
  for i, length in lengths {
    to = from + length
    chosen = order_below(lace[to - 1])[letters.find(answers[i]) else panic("no such letter")]
    meetings = List
      .filled_by(length, n => from + n)
      .filter(row => cross(lace[row][watched], lace[row][chosen]))
    legs.push(Leg { pause: i + 1, from, to, watched, chosen, meetings })
    from = to
    watched = chosen
  }

  legs
}

// Expects a ring on each meeting, and no others. Gives the row of the one that's blamed.
fn check_rings(tab: BrowserTab, lace: [List<Stroke>], leg: Leg) -> Int {
  marks = ".whole-lace [data-pause='{leg.pause}']"
  expect tab.count(css("{marks} .blamed, {marks} .rival")) == leg.meetings.size
  var blamed = List<Int>()
  for i, row in leg.meetings {
    ring = "{marks} circle:nth-child({i + 1})"
    (a, b) = (lace[row][leg.watched], lace[row][leg.chosen])
    (x, y) = center_of(tab, ring)
    expect x.is_near((a.top.0 + a.bottom.0 + b.top.0 + b.bottom.0) / 4.0, 2.0)
    expect y.is_near((a.top.1 + a.bottom.1) / 2.0, 0.1)
    if tab.count(css("{ring}.blamed")) == 1 { blamed.push(row) }
  }

  expect blamed.size == 1
  blamed[0]
}

// What the card should say of a slip in this row.
fn slip_in(row: [Stroke], leg: Leg, watched_name: Str) -> Text {
  met = crossings_in(row).first_where(it => it.over == leg.watched or it.under == leg.watched)
    else panic("no crossing")
  turn = if row[met.over].top.0 < row[met.under].top.0 { "cross" } else { "twist" }
  way = if met.over == leg.watched { "over" } else { "under" }
  rivals = match leg.meetings.size {
    1 => "No other crossing fits."
    else => "It’s the likeliest of {leg.meetings.size} crossings that fit."
  }

  "In the {turn} of {letters[met.left]} and {letters[met.left + 1]}, {watched_name} went {way} the one you chose. {rivals}"
}

// Expects the right title, reason and rings. Gives the row that's blamed, if there is one.
fn check_verdict(tab: BrowserTab, lace: [List<Stroke>], leg: Leg, gold: Int) -> Int? {
  name = if leg.watched == gold {
    "the gold thread"
  } else {
    "your thread from pause {leg.pause - 1}"
  }

  card = ".finding:nth-child({leg.pause})"
  said = tab.texts(css("{card} h3, {card} .why")).join(": ")
  if leg.chosen != gold and not leg.meetings.is_empty() {
    row = check_rings(tab, lace, leg)
    expect said == "Pause {leg.pause} A slip at row {row + 1}: {slip_in(lace[row], leg, name)}"
    return row
  }

  verdict = match (leg.chosen == gold, leg.chosen == leg.watched) {
    (true, true) => "On the gold"
    (true, false) => "Back on the gold: You left the wrong thread and found the right one."
    (false, true) => "Still astray: There was no new slip. You kept to {name}."
    (false, false) => "No crossing to blame: No single switch leads there: {name} never met that one in rows {leg.from + 1} to {leg.to}."
  }

  expect said == "Pause {leg.pause} {verdict}"
  expect tab.count(css(".whole-lace [data-pause='{leg.pause}'] circle:not(.answer)")) == 0
  none
}

// Expects the answer and the truth on the card, and the pin and the pause's color on the lace.
fn check_outcome(tab: BrowserTab, last_row: [Stroke], leg: Leg, gold: Int) {
  truth = if leg.chosen == gold { "and it" } else { "but {letter_below(last_row, gold)}" }
  expect tab.texts(css(".outcome"))[leg.pause - 1]
    == "You chose {letter_below(last_row, leg.chosen)}, {truth} was gold."
  pin = ".whole-lace [data-pause='{leg.pause}'] .answer"
  expect center_of(tab, pin) == last_row[leg.chosen].bottom
  expect tab.texts(css(".pause-line.right")).has("{leg.pause}") == (leg.chosen == gold)
}

// Pink runs along the watched thread as far as the slip, and along the chosen one from there.
fn check_dyes(lace: [List<Stroke>], leg: Leg, gold: Int, blamed: Int?) {
  for row in leg.from..leg.to {
    for thread, stroke in lace[row] {
      is_followed = match blamed {
        some(slip) =>
          (thread == leg.watched and row <= slip) or (thread == leg.chosen and row >= slip)
        none => thread == leg.watched and thread == leg.chosen
      }

      expect stroke.dye
        == if thread == gold { "gold" } else if is_followed { "strayed" } else { "plain" }
    }
  }
}

// Plays a game. The last of its results is the gold thread.
fn play_and_trace(code: Str, answers: Str) -> (BrowserTab, List<List<Stroke>>, List<Leg>, Int) {
  tab = open_piece(code)
  gold = gold_thread(tab)
  lengths = List.filled_by(
    answers.size,
    i => numbers_of(tab, "progress:nth-of-type({i + 1})", "max")[0].to_int_clamped(),
  )
  tab.click("Begin")
  answer(tab, answers)

  lace = trace_lace(tab)
  legs = legs_of(lace, gold, lengths, letters_in(answers))
  expect tab.count(css(".finding")) == legs.size and lengths.sum() == lace.size
  (tab, lace, legs, gold)
}

// Between them these games have every verdict, and each ends in a slip that has rivals.
test "every card, ring, pin and colored thread agrees with the drawn lace" {
  set_time_limit(120s)
  (level, answers) =
    each(("apprentice", "HDD"), ("lacemaker", "KLKC"), ("virtuoso", "BGEGC"), ("virtuoso", "IKOHB"))
  (tab, lace, legs, gold) = play_and_trace("{level}-42", answers)
  expect legs[legs.size - 1].meetings.size >= 2
  var losses = List<Text>()
  for leg in legs {
    blamed = check_verdict(tab, lace, leg, gold)
    check_outcome(tab, lace[leg.to - 1], leg, gold)
    check_dyes(lace, leg, gold, blamed)
    if leg.chosen == gold { continue }
    losses.push(match blamed {
      some(row) => "You likely lost the gold at row {row + 1}."
      none => "You lost the gold before pause {leg.pause}."
    })
  }

  expect heading(tab) == losses[0]
  expect tab.has_text(css(".headline"), "{legs.size - losses.size} of {legs.size} right")
}

// The color of each thread's end, once this many tenths of a row have been worked. The eye is on
// one thread at a time, and jumps halfway through the row that's blamed.
fn dyes_at(tenths: Int, leg: Leg, blamed: Int?, gold: Int, threads: [Int]) -> List<Text> {
  threads.map(thread => {
    is_followed = match blamed {
      some(slip) => thread == if tenths < slip * 10 + 5 { leg.watched } else { leg.chosen }
      none => thread == leg.watched and thread == leg.chosen
    }

    if thread == gold { "gold" } else if is_followed { "strayed" } else { "plain" }
  })
}

// A stretch's two ends, the middle of each row, and every step from just before a slip to just
// after.
fn telling_moments(leg: Leg, blamed: Int?) -> List<Int> {
  (start, end) = (leg.from * 10, leg.to * 10)
  List.filled_by(end - start + 1, n => start + n).filter(tenths => {
    is_near_slip = blamed is some(slip) and (tenths - (slip * 10 + 5)).abs() <= 6
    is_near_slip or tenths % 10 == 5 or tenths == start or tenths == end
  })
}

// Between them these games end in every verdict, and have slips in a stretch's first and last rows.
test "a bobbin or a loose end is pink only while the eye is on it" {
  set_time_limit(4m)
  (code, answers) = each(
    ("apprentice-6", "EDF"),
    ("apprentice-6", "EED"),
    ("apprentice-6", "EDB"),
    ("apprentice-6", "EDC"),
    ("apprentice-6", "BGC"),
    ("lacemaker-42", "KLKC"),
    ("virtuoso-42", "BGEGC"),
  )
  (tab, lace, legs, gold) = play_and_trace(code, answers)
  threads = List.filled_by(lace[0].size, thread => thread)
  wait(1s)
  for leg in legs {
    blamed = check_verdict(tab, lace, leg, gold)
    moments = telling_moments(leg, blamed)
    tab.click("Watch it again, up to pause {leg.pause}")
    for tenths in moments + moments.reversed() {
      tab.type("Moment", "{tenths}")
      expect threads.map(it => bobbin_dye(tab, it)) == dyes_at(tenths, leg, blamed, gold, threads)
    }

    tab.click("Close")
  }

  last = legs[legs.size - 1]
  last_slip = check_verdict(tab, lace, last, gold)
  before: List<Text> = threads.map(it => if it == gold { "gold" } else { "plain" })
  after = dyes_at(last.to * 10, last, last_slip, gold, order_below(lace[last.to - 1]))
  expect loose_ends(tab, ".whole-lace") == (before, after)
  for leg in legs {
    expect loose_ends(tab, ".finding:nth-child({leg.pause}) .loupe") == (before, after)
  }
}
