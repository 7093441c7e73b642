import ./pattern { Pattern, turn_at }

// A pattern from the left places of each row's crossings. Every row takes half a second.
pub fn pattern_of(bobbins: Size, rows: [List<Int>]) -> Pattern {
  var made = Pattern(bobbins)
  for lefts in rows {
    made.add_row(turn_at(lefts[0]), 500, left => lefts.has(left))
  }

  made
}
