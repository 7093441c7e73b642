// Reads crossings off the page in two ways: by watching the bobbins, and by tracing the lace.
// It uses none of the page's own code.
import test_tabs { BrowserTab, css, wait }

import ./player { bobbin_order, bobbin_pose, is_at_pause, numbers_of, reordered }

pub data Crossing { left: Int, over: Int, under: Int }

// Watches until the next pause, and gives the crossings that were made together.
pub fn watch_stretch(tab: BrowserTab) -> List<List<Crossing>> {
  var rows = List<List<Crossing>>(), before = bobbin_order(tab)
  while not is_at_pause(tab) {
    // The quickest row takes 150 ms, and has to be seen between its middle and its end.
    wait(50ms)
    now = reordered(tab, before)

    // The bobbin that's lifted is drawn larger.
    if now != before {
      rows.push(swaps(before, now, thread => bobbin_pose(tab, thread)[3] > 1.0))
    }

    before = now
  }

  rows
}

pub fn swaps(before: [Int], after: [Int], is_over: fn(Int) -> Bool) -> List<Crossing> {
  var found = List<Crossing>()
  for left in 0..before.size - 1 {
    (a, b) = (before[left], before[left + 1])
    if after[left] != b or after[left + 1] != a { continue }
    expect is_over(a) != is_over(b)
    found.push(
      if is_over(a) {
        Crossing { left, over: a, under: b }
      } else {
        Crossing { left, over: b, under: a }
      }
    )
  }

  found
}

// One curve of the drawn lace.
pub data Stroke { top: (F64, F64), bottom: (F64, F64), layer: Text, dye: Text }

pub fn strokes(tab: BrowserTab, within: Str) -> List<Stroke> {
  var found = List<Stroke>()
  for layer in ["resting", "under", "over"] {
    for dye in ["plain", "strayed", "gold"] {
      path = "{within} [data-layer={layer}][data-dye={dye}]"
      if tab.count(css(path)) == 0 { continue }
      for n in numbers_of(tab, path, "d").chunks(8) {
        found.push(Stroke { top: (n[0], n[1]), bottom: (n[6], n[7]), layer, dye })
      }
    }
  }

  found
}

// Joins the curves end to end, from the top. Gives each row's curves in the order of their threads.
pub fn trace_lace(tab: BrowserTab) -> List<List<Stroke>> {
  all = strokes(tab, ".whole-lace")
  var rows = List<List<Stroke>>(), row = all.filter(it => it.top.1 == 0.0).sorted_by(it => it.top.0)
  while not row.is_empty() {
    rows.push(row)
    row = row.filter_map(above => all.first_where(it => it.top == above.bottom))
  }

  expect rows.size * rows[0].size == all.size
  rows
}

pub fn crossings_in(row: [Stroke]) -> List<Crossing> {
  threads = List.filled_by(row.size, thread => thread)
  before = threads.sorted_by(thread => row[thread].top.0)
  after = threads.sorted_by(thread => row[thread].bottom.0)
  swaps(before, after, thread => row[thread].layer == "over")
}

// The colors of the loose ends before the first row, and of those after the last, from the left.
pub fn loose_ends(tab: BrowserTab, within: Str) -> (List<Text>, List<Text>) {
  ends = List.filled_by(tab.count(css("{within} .fringe")), i => {
    path = "{within} .fringe:nth-of-type({i + 1})"
    at = numbers_of(tab, path, "d")
    (at[1], at[0], tab.attribute(css(path), "data-dye") else panic("no dye"))
  })

  dyes = ends.sorted_by(it => (it.0, it.1)).map(it => it.2)
  (dyes[..dyes.size / 2], dyes[dyes.size / 2..])
}
