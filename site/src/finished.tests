import test_tabs { BrowserTab, css, wait }

import ./support/player { center_of, letters, numbers_of, open_piece, play_through, played }
import ./support/watching { loose_ends, strokes, trace_lace }

with test_tabs

// These answers are right, then a slip, and then still astray.
fn game_with_one_slip() -> BrowserTab { played("apprentice-93104", "GBC") }

test "each pause's line runs through its answer, and its loupe is on the slip or the answer" {
  tab = game_with_one_slip()
  for pause in 1..=3 {
    marks = ".whole-lace [data-pause='{pause}']"
    line = numbers_of(tab, ".pause-line:nth-child({pause}) path", "d")
    expect line[1] == center_of(tab, "{marks} .answer").1

    (x, y) = center_of(tab, if pause == 2 { "{marks} .blamed" } else { "{marks} .answer" })
    box = numbers_of(tab, ".finding:nth-child({pause}) .loupe", "viewBox")
    expect (box[0] + box[2] / 2.0).is_near(x, 0.1)
    expect (box[1] + box[3] / 2.0).is_near(y, 0.1)
  }

  expect tab.texts(css(".pause-line.right")) == ["1"]
}

test "a thread that goes over is painted after those that go under" {
  tab = game_with_one_slip()
  expect tab.count(css("[data-layer=under] ~ [data-layer=over]")) > 0
  expect tab.count(css("[data-layer=over] ~ [data-layer=under]")) == 0
}

test "the cloth slides off the lace, and the focus goes to the headline" {
  set_time_limit(120s)
  tab = game_with_one_slip()
  wait(2s)
  expect not tab.bounding_box(css(".finished .cloth"))
    .overlaps(tab.bounding_box(css(".whole-lace")))
  expect tab.is_focused(css(".headline"))
}

test "none of the lace is cut off, on a wide window or a phone" {
  set_time_limit(120s)
  tab = game_with_one_slip()
  for width in [1280, 375] {
    tab.resize(width, 800)
    frame = tab.bounding_box(css(".whole-lace"))
    drawn = tab.bounding_box(css(".whole-lace .threads"))
    expect frame.x <= drawn.x and drawn.x + drawn.width <= frame.x + frame.width
    expect frame.y <= drawn.y and drawn.y + drawn.height <= frame.y + frame.height
    expect (drawn.width > drawn.height) == (width == 1280)
  }
}

test "each loose end goes on from its thread, in that thread's color" {
  tab = game_with_one_slip()
  drawn = trace_lace(tab)
  ends = drawn[0].map(it => (it.top, it.dye)) + drawn[drawn.size - 1].map(it => (it.bottom, it.dye))
  expect tab.count(css(".whole-lace .fringe")) == ends.size
  for i, end in ends {
    start = numbers_of(tab, ".whole-lace .fringe[data-dye={end.1}]:nth-of-type({i + 1})", "d")
    expect (start[0], start[1]) == end.0
  }
}

test "each loupe shows just what the lace has there" {
  tab = game_with_one_slip()
  whole = strokes(tab, ".whole-lace")
  for pause in 1..=3 {
    loupe = ".finding:nth-child({pause}) .loupe"
    box = numbers_of(tab, loupe, "viewBox")
    shown = strokes(tab, loupe)
    in_view = whole.filter(it => it.bottom.1 > box[1] and it.top.1 < box[1] + box[3])
    expect in_view.size > 0 and in_view.all(it => shown.has(it))
    expect shown.all(it => whole.has(it))
  }
}

test "slips in the first row and the last leave just the last answer's loose end pink" {
  tab = played("apprentice-6", "EDF")
  for within in [".whole-lace", ".finding:nth-child(1) .loupe", ".finding:nth-child(3) .loupe"] {
    (before, after) = loose_ends(tab, within)
    expect before == ["plain", "plain", "gold", "plain", "plain", "plain", "plain", "plain"]
    expect after == ["plain", "plain", "gold", "plain", "plain", "strayed", "plain", "plain"]
  }

  expect trace_lace(tab)[37].sorted_by(it => it.bottom.0).map(it => it.dye)
    == ["plain", "plain", "gold", "plain", "strayed", "strayed", "plain", "plain"]
}

test "the loose ends are lettered by place at both ends, and each pause's line has its row" {
  tab = played("apprentice-42", "AEC")
  expect tab.texts(css(".end-letter")).sorted() == (letters[..8] + letters[..8]).sorted()
  expect tab.texts(css(".end-letter[data-dye=gold]")) == ["E", "E"]
  expect tab.texts(css(".end-letter[data-dye=strayed]")) == ["C"]
  expect tab.texts(css(".row-label")) == ["row 10", "row 27", "row 50"]
}

test "each letter is at the tip of the loose end that leaves the lace from its place" {
  set_time_limit(120s)
  tab = played("virtuoso-42", "BGEGC")
  labels = tab.texts(css(".end-letter"))
  points = List.filled_by(32, i => numbers_of(tab, ".end-letter:nth-child({i + 1})", "transform"))
  curves = List.filled_by(32, i => numbers_of(tab, ".whole-lace .fringe:nth-of-type({i + 1})", "d"))
  for i, curve in curves.sorted_by(it => (it[1], it[0])) {
    distances = points.map(it => (it[0] - curve[6]).hypot(it[1] - curve[7]))
    nearest = distances.find_where(it => it == distances.min()) else panic("no letters")
    expect labels[nearest] == letters[i % 16]
  }
}

test "the lace lies on its side from a width of 768 px, and turns as the window changes" {
  set_time_limit(120s)
  tab = open_piece("apprentice-6", window: (768, 800))
  play_through(tab, "BFC")
  for (width, is_sideways) in [(768, true), (767, false), (768, true)] {
    tab.resize(width, 800)
    drawn = tab.bounding_box(css(".whole-lace .threads"))
    expect (drawn.width > drawn.height) == is_sideways
  }
}
