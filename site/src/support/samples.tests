// Pieces to test with. Unlike the other helpers, these are made by the page's own code.
import ../design { Design }
import ../link { design_of }
import ../pattern { Pattern, turn_at }
import ../piece { Piece }

// `code` is as in "virtuoso-42".
pub fn design_named(code: Str) -> Design { design_of(code) else panic("{code} names no piece") }

// A pattern from the left places of each row's crossings. Every row takes half a second.
pub fn pattern_of(bobbins: Size, rows: [List<Int>]) -> Pattern {
  var made = Pattern(bobbins)
  for lefts in rows {
    made.add_row(turn_at(lefts[0]), 500, left => lefts.has(left))
  }

  made
}

// Two cloth stitches, with a pause after each. The gold thread goes from place 1 to 3, and back.
pub fn two_stitches() -> Piece {
  Piece { pattern: pattern_of(4, [[1], [0, 2], [1], [1], [0, 2], [1]]), gold: 1, pauses: [3, 6] }
}
