import ./design { Design }

const samples = 12

// How often two curves of one row change sides, by looking at points along them.
fn times_crossed(a: [F64], b: [F64]) -> Int {
  var count = 0
  for i in 1..a.size {
    if (a[i - 1] < b[i - 1]) != (a[i] < b[i]) { count += 1 }
  }

  count
}

fn xs_along(curve: Curve) -> List<F64> {
  List.filled_by(samples + 1, i => curve.first(F64(i) / F64(samples)).end.x)
}

test "the curves cross once at each of the pattern's crossings, and nowhere else" (design: Design) {
  set_time_limit(120s)
  made = design.piece().pattern
  drawn = Lace(made)
  for row, worked in made.rows {
    curves = drawn.rows[row].sorted_by(it => it.from).map(it => xs_along(drawn.curve(it)))
    for left in 0..made.bobbins {
      for right in left + 1..made.bobbins {
        expected = if right == left + 1 and worked.lefts.has(left) { 1 } else { 0 }
        expect times_crossed(curves[left], curves[right]) == expected
      }
    }
  }
}

test "each thread is unbroken, and clear of its neighbors between rows" (design: Design) {
  drawn = Lace(design.piece().pattern)
  for row in 1..drawn.rows.size {
    for thread, strand in drawn.rows[row] {
      expect drawn.curve(strand).start == drawn.curve(drawn.rows[row - 1][thread]).end
    }

    for place in 1..drawn.bobbins {
      expect drawn.point(row, place).x - drawn.point(row, place - 1).x > 4.0
    }
  }
}
