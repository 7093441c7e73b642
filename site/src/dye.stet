// Which lengths of thread are colored.
import ./piece { Piece }
import ./review { Finding }
import ./strands { Strand }

// `strayed` is for a plain thread that the player followed by mistake.
pub type Dye = plain | strayed | gold

// A length of one thread, from the row `from` up to the row `to`.
pub data Dyed { thread: Int, from: Int, to: Int, dye: Dye }

pub fn dye_of(strand: Strand, dyed: [Dyed]) -> Dye {
  found = dyed.first_where(it => it.thread == strand.thread and it.from <= strand.row < it.to)
  found?.dye else :plain
}

pub fn gilded(piece: Piece) -> Dyed {
  Dyed { thread: piece.gold, from: 0, to: piece.pattern.rows.size, dye: :gold }
}

// The gold thread, and the wrong ones that the player followed. Where the review can't tell how
// their eye went, nothing is colored.
pub fn revealed(piece: Piece, findings: [Finding]) -> List<Dyed> {
  var dyed: List<Dyed> = [gilded(piece)]
  for finding in findings {
    from = match finding.verdict {
      :jumped(suspect) => suspect.row
      :stayed => finding.stretch.from
      :kept | :regained | :unexplained => continue
    }

    stretch = finding.stretch
    watched = piece.thread_at(stretch.from, stretch.start)
    chosen = piece.thread_at(stretch.to, stretch.answer)
    if watched != piece.gold {
      dyed.push(Dyed { thread: watched, from: stretch.from, to: from + 1, dye: :strayed })
    }

    dyed.push(Dyed { thread: chosen, from, to: stretch.to, dye: :strayed })
  }

  dyed
}
