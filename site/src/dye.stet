// Which lengths of thread are colored, and which of their ends.
import ./game { Game }
import ./pattern { carried, never_merge }
import ./piece { Piece }
import ./review { Finding, review }
import ./strands { Strand }

// `strayed` is for a plain thread that the player followed by mistake.
pub type Dye = plain | strayed | gold

// A length of one thread, from the row `from` up to the row `to`.
pub data Dyed { thread: Int, from: Int, to: Int, dye: Dye }

spec fn covers(length: Dyed, strand: Strand) -> Bool {
  length.thread == strand.thread and length.from <= strand.row and strand.row < length.to
}

pub fn dye_of(strand: Strand, dyed: [Dyed]) -> Dye {
  // Where lengths overlap, the first of them shows.
  claim every i in 0..dyed.size {
    if covers(dyed[i], strand) and every j in 0..i { not covers(dyed[j], strand) } {
      result == dyed[i].dye
    }
  }

  claim result == :plain or any length in dyed { covers(length, strand) and length.dye == result }

  found = dyed.first_where(it => it.thread == strand.thread and it.from <= strand.row < it.to)
  found?.dye else :plain
}

pub fn gilded(piece: Piece) -> Dyed {
  claim result.thread == piece.gold and result.dye == :gold
  claim result.from == 0 and result.to == piece.pattern.rows.size

  Dyed { thread: piece.gold, from: 0, to: piece.pattern.rows.size, dye: :gold }
}

// The gold thread, and the wrong ones that the player followed. Where the review can't tell how
// their eye went, nothing is colored.
pub fn revealed(piece: Piece, findings: [Finding]) -> List<Dyed> {
  // Whatever was answered, the whole of the gold thread shows as gold, and nothing else does.
  claim result.size >= 1 and result[0] == gilded(piece)
  claim every strand: Strand {
    if 0 <= strand.row < piece.pattern.rows.size {
      (dye_of(strand, result) == :gold) == (strand.thread == piece.gold)
    }
  }

  // The rest are threads that the player followed, and each answer that's explained has one.
  claim every i in 1..result.size {
    result[i].dye == :strayed and any finding in findings {
      leads_to_answer(result[i], piece, finding) or leads_to_slip(result[i], piece, finding)
    }
  }

  claim every finding in findings {
    if finding.verdict is :jumped(_) | :stayed {
      any length in result {
        length.dye == :strayed and leads_to_answer(length, piece, finding)
      }
    }
  }

  // A slip from one wrong thread to another shows the way to the slip, too.
  claim every finding in findings {
    if finding.verdict is :jumped(_)
        and finding.stretch.start != carried(piece.pattern, piece.gold, 0, finding.stretch.from) {
      any length in result {
        length.dye == :strayed and leads_to_slip(length, piece, finding)
      }
    }
  }

  var dyed: List<Dyed> = [gilded(piece)]
  for finding in findings {
    from = match finding.verdict {
      :jumped(suspect) => suspect.row
      :stayed => finding.stretch.from
      :kept | :regained | :unexplained => continue
    }

    stretch = finding.stretch
    watched = piece.thread_at(stretch.from, stretch.start)
    chosen = piece.thread_at(stretch.to, stretch.answer)
    if watched != piece.gold {
      dyed.push(Dyed { thread: watched, from: stretch.from, to: from + 1, dye: :strayed })
    }

    dyed.push(Dyed { thread: chosen, from, to: stretch.to, dye: :strayed })
  }

  dyed
}

// The chosen thread, from the slip to the pause, or for the whole stretch if there was no new slip.
spec fn leads_to_answer(length: Dyed, piece: Piece, finding: Finding) -> Bool {
  seen = finding.stretch
  carried(piece.pattern, length.thread, 0, seen.to) == seen.answer
    and length.to == seen.to
    and match finding.verdict {
      :jumped(blamed) => length.from == blamed.row
      :stayed => length.from == seen.from
      else => false
    }
}

// The watched thread, from the start of the stretch until the eye had left it.
spec fn leads_to_slip(length: Dyed, piece: Piece, finding: Finding) -> Bool {
  seen = finding.stretch
  carried(piece.pattern, length.thread, 0, seen.from) == seen.start
    and length.from == seen.from
    and match finding.verdict {
      :jumped(blamed) => length.to == blamed.row + 1
      :stayed => length.to == seen.from + 1
      else => false
    }
}

// The color of a thread's end, which is its bobbin or a loose end. The lace has two pink threads in
// a slip's row, to keep the line unbroken, but an end is pink only while it's being `followed`.
pub fn end_dye(strand: Strand, dyed: [Dyed], followed: Int?) -> Dye {
  claim (result == :gold) == (dye_of(strand, dyed) == :gold)
  claim (result == :strayed) == (followed == strand.thread and result != :gold)

  if dye_of(strand, dyed) == :gold { return :gold }
  if followed == strand.thread { :strayed } else { :plain }
}

// The thread that the player's eye was on, `share` of the way through a row of this finding's
// stretch. Only a wrong answer that's explained has one.
pub fn followed_at(piece: Piece, finding: Finding, row: Int, share: F64) -> Int? {
  spec seen = finding.stretch
  claim (result is not none) == (finding.verdict is :jumped(_) | :stayed)

  // It's the watched thread until halfway through the slip's row, and the chosen one from there.
  claim if result is some(thread) {
    if finding.verdict is :jumped(slip) and row <= slip.row and (row != slip.row or share < 0.5) {
      carried(piece.pattern, thread, 0, seen.from) == seen.start
    } else {
      carried(piece.pattern, thread, 0, seen.to) == seen.answer
    }
  }

  stretch = finding.stretch
  match finding.verdict {
    :jumped(slip) if row < slip.row or (row == slip.row and share < 0.5) =>
      piece.thread_at(stretch.from, stretch.start)
    :jumped(_) | :stayed => piece.thread_at(stretch.to, stretch.answer)
    :kept | :regained | :unexplained => none
  }
}

// The same, once the stretch's last row is done.
pub fn followed_at_pause(piece: Piece, finding: Finding) -> Int? {
  followed_at(piece, finding, finding.stretch.to - 1, 1.0)
}

// However late the slip, a stretch ends with no pink but on the thread that the player chose.
pub proof fn only_the_answer_ends_pink(game: Game, pause: Int, strand: Strand) {
  require 0 <= pause < game.answers.size and strand.row == game.piece.pauses[pause] - 1
  require 0 <= strand.thread < game.piece.pattern.bobbins

  spec piece = game.piece
  spec findings = review(piece, game.answers)
  spec followed = followed_at_pause(piece, findings[pause])
  claim (end_dye(strand, revealed(piece, findings), followed) == :strayed)
    == (findings[pause].verdict is :jumped(_) | :stayed
      and carried(piece.pattern, strand.thread, 0, piece.pauses[pause]) == game.answers[pause])

  // No other thread ends at the answer.
  if followed is some(chosen) {
    never_merge(piece.pattern, strand.thread, chosen, 0, piece.pauses[pause])
  }
}
