// Which lengths of thread are colored.
import ./pattern { carried }
import ./piece { Piece }
import ./review { Finding }
import ./strands { Strand }

// `strayed` is for a plain thread that the player followed by mistake.
pub type Dye = plain | strayed | gold

// A length of one thread, from the row `from` up to the row `to`.
pub data Dyed { thread: Int, from: Int, to: Int, dye: Dye }

spec fn covers(length: Dyed, strand: Strand) -> Bool {
  length.thread == strand.thread and length.from <= strand.row and strand.row < length.to
}

pub fn dye_of(strand: Strand, dyed: [Dyed]) -> Dye {
  // Where lengths overlap, the first of them shows.
  claim every i in 0..dyed.size {
    if covers(dyed[i], strand) and every j in 0..i { not covers(dyed[j], strand) } {
      result == dyed[i].dye
    }
  }

  claim result == :plain or any length in dyed { covers(length, strand) and length.dye == result }

  found = dyed.first_where(it => it.thread == strand.thread and it.from <= strand.row < it.to)
  found?.dye else :plain
}

pub fn gilded(piece: Piece) -> Dyed {
  claim result.thread == piece.gold and result.dye == :gold
  claim result.from == 0 and result.to == piece.pattern.rows.size

  Dyed { thread: piece.gold, from: 0, to: piece.pattern.rows.size, dye: :gold }
}

// The gold thread, and the wrong ones that the player followed. Where the review can't tell how
// their eye went, nothing is colored.
pub fn revealed(piece: Piece, findings: [Finding]) -> List<Dyed> {
  // Whatever was answered, the whole of the gold thread shows as gold, and nothing else does.
  claim result.size >= 1 and result[0] == gilded(piece)
  claim every strand: Strand {
    if 0 <= strand.row < piece.pattern.rows.size {
      (dye_of(strand, result) == :gold) == (strand.thread == piece.gold)
    }
  }

  // The rest are threads that the player followed, and each answer that's explained has one.
  claim every i in 1..result.size {
    result[i].dye == :strayed and any finding in findings {
      leads_to_answer(result[i], piece, finding) or leads_to_slip(result[i], piece, finding)
    }
  }

  claim every finding in findings {
    if finding.verdict is :jumped(_) | :stayed {
      any length in result {
        length.dye == :strayed and leads_to_answer(length, piece, finding)
      }
    }
  }

  // A slip from one wrong thread to another shows the way to the slip, too.
  claim every finding in findings {
    if finding.verdict is :jumped(_)
        and finding.stretch.start != carried(piece.pattern, piece.gold, 0, finding.stretch.from) {
      any length in result {
        length.dye == :strayed and leads_to_slip(length, piece, finding)
      }
    }
  }

  var dyed: List<Dyed> = [gilded(piece)]
  for finding in findings {
    from = match finding.verdict {
      :jumped(suspect) => suspect.row
      :stayed => finding.stretch.from
      :kept | :regained | :unexplained => continue
    }

    stretch = finding.stretch
    watched = piece.thread_at(stretch.from, stretch.start)
    chosen = piece.thread_at(stretch.to, stretch.answer)
    if watched != piece.gold {
      dyed.push(Dyed { thread: watched, from: stretch.from, to: from + 1, dye: :strayed })
    }

    dyed.push(Dyed { thread: chosen, from, to: stretch.to, dye: :strayed })
  }

  dyed
}

// The chosen thread, from the slip to the pause, or for the whole stretch if there was no new slip.
spec fn leads_to_answer(length: Dyed, piece: Piece, finding: Finding) -> Bool {
  seen = finding.stretch
  carried(piece.pattern, length.thread, 0, seen.to) == seen.answer
    and length.to == seen.to
    and match finding.verdict {
      :jumped(blamed) => length.from == blamed.row
      :stayed => length.from == seen.from
      else => false
    }
}

// The watched thread, from the start of the stretch until the eye had left it.
spec fn leads_to_slip(length: Dyed, piece: Piece, finding: Finding) -> Bool {
  seen = finding.stretch
  carried(piece.pattern, length.thread, 0, seen.from) == seen.start
    and length.from == seen.from
    and match finding.verdict {
      :jumped(blamed) => length.to == blamed.row + 1
      :stayed => length.to == seen.from + 1
      else => false
    }
}
