// The lace as a list of strands. Both the lace and the moving bobbins are drawn from these.
import ./pattern { Layer, Pattern, carried }

// One thread's way through one row, from one place to the same or the next.
pub data Strand { key thread: Int, row: Int, from: Int, to: Int, layer: Layer }

// Gives each row's strands, in the order of their threads.
pub fn weave(pattern: Pattern) -> List<List<Strand>> {
  claim never panics
  claim terminates
  claim result.size == pattern.rows.size
  claim every row in 0..result.size {
    result[row].size == pattern.bobbins
      and every thread in 0..pattern.bobbins { records(result[row][thread], pattern, row, thread) }
  }

  List.filled_by(pattern.rows.size, row => weave_row(pattern, row))
}

// The strand starts where its thread has come to, and does just what the pattern's row does.
spec fn records(strand: Strand, pattern: Pattern, row: Int, thread: Int) -> Bool {
  0 <= row < pattern.rows.size
    and strand.thread == thread
    and strand.row == row
    and strand.from == carried(pattern, thread, 0, row)
    and strand.to == carried(pattern, thread, 0, row + 1)
    and strand.layer == pattern.rows[row].layer(strand.from)
}

fn weave_row(pattern: Pattern, row: Int) -> List<Strand> {
  List.filled_by(pattern.bobbins, thread => {
    from = pattern.follow(thread, 0, row)
    worked = pattern.rows[row]
    Strand { thread, row, from, to: worked.moved(from), layer: worked.layer(from) }
  })
}
