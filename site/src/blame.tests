import ./design { Design }
import ./support/samples { pattern_of }

fn blamed_row(made: Pattern, start: Int, answer: Int) -> Int? {
  likeliest(suspects(made, Stretch { from: 0, to: made.rows.size, start, answer }))?.row
}

test "each wrong answer to a cloth stitch is traced to its own crossing, if it has one" {
  cloth = pattern_of(4, [[1], [0, 2], [1]])
  expect blamed_row(cloth, 1, 0) == 0
  expect blamed_row(cloth, 1, 1) == 1

  // Thread 0 ends in place 2. It travels beside thread 1, but never crosses it.
  expect blamed_row(cloth, 1, 2) is none
  expect blamed_row(cloth, 1, 3) is none
}

test "going under is likelier than going over" {
  twists = pattern_of(2, [[0], [0]])
  expect blamed_row(twists, 0, 1) == 0
  expect blamed_row(twists, 1, 0) == 1
}

test "a crowded crossing is likelier than a lone one, and a tie goes to the later" {
  expect blamed_row(pattern_of(4, [[0, 2], [0], [0]]), 0, 0) == 0
  expect blamed_row(pattern_of(4, [[0, 2], [2], [2]]), 2, 2) == 0
  expect blamed_row(pattern_of(6, [[0, 4], [0], [0]]), 0, 0) == 2
}

test "a quick crossing is likelier than a slow one" {
  var made = Pattern(2)
  for millis in [200, 400, 400] { made.add_row(:twist, millis, _ => true) }
  expect blamed_row(made, 0, 0) == 0
}

// This model knows nothing of switching. It swaps threads in a list, and notes which ones meet.
test "the suspects are the meetings of the watched and the chosen thread" (
  design: Design,
  a: u8,
  b: u8,
) {
  piece = design.piece()
  made = piece.pattern
  (start, answer) = (Int(a) % made.bobbins, Int(b) % made.bobbins)
  stretch = Stretch { from: piece.pauses[0], to: piece.pauses[1], start, answer }

  var threads = List.filled_by(made.bobbins, place => place), meetings = List<(Int, Int)>()
  for row in stretch.from..stretch.to {
    for left in made.rows[row].lefts {
      if threads[left] == start { meetings.push((row, threads[left + 1])) }
      if threads[left + 1] == start { meetings.push((row, threads[left])) }
      threads.swap(left, left + 1)
    }
  }

  expected = meetings.filter(met => met.1 == threads[answer]).map(met => met.0)
  expect suspects(made, stretch).map(found => found.row) == expected
}
