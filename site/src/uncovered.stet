// The finished lace in the colors that its review gives it.
import ./dye { Dye, Dyed, end_dye, followed_at_pause, revealed }
import ./lace { Lace }
import ./piece { Piece }
import ./review { Finding }

// A loose end. `rows_done` is 0 for those before the first row.
pub data End { rows_done: Int, place: Int, dye: Dye }

pub data Uncovered { lace: Lace, dyed: List<Dyed>, ends: List<End> }

// `lace` is the piece's own, and there's a finding for each of its pauses.
pub fn uncover(piece: Piece, lace: Lace, findings: [Finding]) -> Uncovered {
  dyed = revealed(piece, findings)
  last_followed = followed_at_pause(piece, findings[findings.size - 1])
  rows = lace.rows.size

  // Nobody has strayed before the first row.
  before =
    lace.rows[0].map(it => End { rows_done: 0, place: it.from, dye: end_dye(it, dyed, none) })
  after = lace.rows[rows - 1].map(it => End {
    rows_done: rows,
    place: it.to,
    dye: end_dye(it, dyed, last_followed),
  })

  Uncovered { lace, dyed, ends: before + after }
}
