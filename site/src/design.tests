test "a piece has its level's bobbins and pauses, and only ever quickens" (design: Design) {
  piece = design.piece()
  rows = piece.pattern.rows
  expect piece.pattern.bobbins == design.level.bobbins
  expect piece.pauses.size == design.level.pauses
  expect rows[0].millis == design.level.first_millis
  expect rows[rows.size - 1].millis == design.level.last_millis
  for i in 1..rows.size { expect rows[i].millis <= rows[i - 1].millis }
}

test "the lace is symmetrical, and every pair is joined to the next" (design: Design) {
  made = design.piece().pattern
  for row in made.rows {
    expect row.lefts.all(left => row.lefts.has(made.bobbins - 2 - left))
  }

  for left in 0..made.bobbins - 1 { expect made.rows.any(row => row.lefts.has(left)) }
}

test "the gold bobbin moves at least three times between pauses" (design: Design) {
  piece = design.piece()
  for pause, end in piece.pauses {
    var moves = 0
    for row in piece.stretch_start(pause)..end {
      if piece.gold_place(row) != piece.gold_place(row + 1) { moves += 1 }
    }

    expect moves >= 3
  }
}

test "a number always gives the same piece, and the next number gives another" {
  piece = Design { level: :lacemaker, number: 7 }.piece()
  expect piece == Design { level: :lacemaker, number: 7 }.piece()
  expect piece.pattern != Design { level: :lacemaker, number: 8 }.piece().pattern
}
