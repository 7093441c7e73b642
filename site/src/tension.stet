// Works out where the threads lie once they're pulled tight. Each pair keeps to a lane of its own.
// A cross draws it to one side of that lane, which opens the holes that make it lace.
import math { pi }

import ./pattern { Pattern }

pub const row_height = 11.5
pub const lane_width = 42.0

const thread_gap = 6.0
const furthest_lean = lane_width / 2.0 - thread_gap
const bow_for_each_row = 5.0

// Where a thread passes from one row to the next. `x` is from the middle of the lace, and `slope`
// is how far to the right it's heading in each row.
pub data Anchor { x: F64, slope: F64 }

// Gives the anchors of each place, above each row and below the last.
pub fn anchors(pattern: Pattern) -> List<List<Anchor>> {
  pairs = pattern.bobbins / 2
  var lines = List.filled(pattern.rows.size + 1, List<Anchor>())
  for pair in 0..pairs {
    lane = (F64(pair) - F64(pairs - 1) / 2.0) * lane_width
    held = pulls(pattern, pair)
    leans = smooth(slacken(held))
    for line, lean in leans {
      slope = slope_at(leans, line)
      spread = half_gap(lean, slope, is_held: held[line] is not none)
      for side in [-spread, spread] { lines[line].push(Anchor { x: lane + lean + side, slope }) }
    }
  }

  lines
}

// How far the pair leans from the middle of its lane, wherever a cross holds it.
fn pulls(pattern: Pattern, pair: Int) -> List<F64?> {
  var held = List<F64?>.filled(pattern.rows.size + 1, none)
  for row, worked in pattern.rows {
    for (left, lean) in [(2 * pair - 1, -furthest_lean), (2 * pair + 1, furthest_lean)] {
      if not worked.lefts.has(left) { continue }
      for line in [row, row + 1] {
        held[line] = if held[line] == -lean { 0.0 } else { lean }
      }
    }
  }

  held
}

// Between two holds, a pair runs straight across its lane, or bows out if it comes back to the
// same side. Its loose ends lie in the middle.
fn slacken(held: [F64?]) -> List<F64> {
  var leans = List<F64>()
  for line, hold in held {
    if hold is none and 0 < line < held.size - 1 { continue }
    to = hold else 0.0
    from = leans.last() else to
    steps = line + 1 - leans.size
    bow = if from == to { min(F64(steps - 1) * bow_for_each_row, 1.6 * furthest_lean) } else { 0.0 }
    for step in 1..steps {
      share = F64(step) / F64(steps)
      leans.push(from + (to - from) * share - to.sign() * bow * (pi * share).sin())
    }

    leans.push(to)
  }

  leans
}

fn slope_at(leans: [F64], line: Int) -> F64 {
  if line == 0 or line == leans.size - 1 { return 0.0 }
  (leans[line + 1] - leans[line - 1]) / 2.0
}

// Thread doesn't turn sharp corners.
fn smooth(leans: [F64]) -> List<F64> {
  last = leans.size - 1
  List.filled_by(
    leans.size,
    line => (leans[max(line - 1, 0)] + 2.0 * leans[line] + leans[min(line + 1, last)]) / 4.0,
  )
}

// Half the distance between a pair's threads. A slanting pair needs more, to look as far apart. In
// a stitch, the four threads are spaced evenly.
fn half_gap(lean: F64, slope: F64, is_held: Bool) -> F64 {
  room = lane_width / 2.0 - lean.abs()
  if is_held { room / 2.0 } else { thread_gap / 2.0 * (slope / row_height).hypot(1.0) }
}
