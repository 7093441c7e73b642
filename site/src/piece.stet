import ./pattern { Pattern, carried, carries_on }

// What one game is played on. Each pause is the number of rows that are done when it comes, and the
// last one comes when they all are.
pub data Piece { pattern: Pattern, gold: Int, pauses: List<Int> }
  where 0 <= gold < pattern.bobbins
    and pauses.size >= 1
    and pauses[pauses.size - 1] == pattern.rows.size
    and pauses.all(pause => 0 < pause <= pattern.rows.size)
    and is_rising(pauses)

fn is_rising(numbers: [Int]) -> Bool {
  claim result == every i in 1..numbers.size { numbers[i - 1] < numbers[i] }

  for i in 1..numbers.size {
    if numbers[i - 1] >= numbers[i] { return false }
  }

  true
}

// The first row of the stretch that ends at this pause.
pub fn Piece.stretch_start(self, pause: Int) -> Int {
  if pause == 0 { 0 } else { @pauses[pause - 1] }
}

pub fn Piece.gold_place(self, rows_done: Int) -> Int { @pattern.follow(@gold, 0, rows_done) }

pub fn Piece.thread_at(self, rows_done: Int, place: Int) -> Int {
  require 0 <= place < @pattern.bobbins and 0 <= rows_done <= @pattern.rows.size
  claim 0 <= result < @pattern.bobbins and carried(@pattern, result, 0, rows_done) == place

  // Making a row's crossings a second time undoes them.
  var thread = place
  for row in reverse 0..rows_done {
    invariant 0 <= thread < @pattern.bobbins

    thread = @pattern.rows[row].moved(thread)
    proof carries_on(@pattern, thread, row, row + 1, rows_done)
  }

  thread
}
