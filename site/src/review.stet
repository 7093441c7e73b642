// What the review says about each pause. The player isn't told how they did until the end, so after
// a pause their eye is taken to go on from the bobbin that they chose, whether or not it was gold.
import ./blame {
  Stretch, Suspect, is_in_order, is_true_suspect, likeliest, suspects, switch_explains,
}
import ./game { Game }
import ./pattern { carried }
import ./piece { Piece }

pub type Verdict =
  | kept      // They began on gold, and chose it.
  | regained  // They began on a plain thread, but chose gold.
  | stayed    // They began on a plain thread, and followed it without a slip.
  | jumped(Suspect)
  | unexplained

// `gold` is the place that was the right answer, and `suspects` has the blamed crossing's rivals
// as well as itself.
pub data Finding {
  key pause: Int,
  stretch: Stretch,
  gold: Int,
  began_on_gold: Bool,
  verdict: Verdict,
  suspects: List<Suspect>,
}

pub fn Finding.is_right(self) -> Bool { @verdict is :kept | :regained }

pub fn Finding.blamed(self) -> Suspect? {
  claim if result is some(suspect) {
    @verdict == :jumped(suspect)
  } else {
    @verdict is not :jumped(_)
  }

  if @verdict is :jumped(suspect) { suspect } else { none }
}

pub fn review(piece: Piece, answers: [Int]) -> List<Finding> {
  require are_answers(piece, answers)
  claim never panics
  claim terminates

  // Each answer is judged once, in order, so all that `judge` claims is true of its finding.
  claim result.size == answers.size
  claim every pause in 0..answers.size { result[pause] == judge(piece, answers, pause) }

  List.filled_by(answers.size, pause => judge(piece, answers, pause))
}

fn are_answers(piece: Piece, answers: [Int]) -> Bool {
  answers.size <= piece.pauses.size and answers.all(place => 0 <= place < piece.pattern.bobbins)
}

pub proof fn every_game_can_be_reviewed(game: Game) { claim are_answers(game.piece, game.answers) }

fn judge(piece: Piece, answers: [Int], pause: Int) -> Finding {
  require are_answers(piece, answers) and 0 <= pause < answers.size
  spec seen = result.stretch
  spec is_lost =
    not result.is_right() and carried(piece.pattern, seen.start, seen.from, seen.to) != seen.answer
  claim result.pause == pause
  claim seen.to == piece.pauses[pause] and seen.answer == answers[pause]
  claim if pause == 0 { seen.from == 0 and seen.start == piece.gold }
  claim if pause > 0 {
    seen.from == piece.pauses[pause - 1] and seen.start == answers[pause - 1]
  }

  // Nobody is faulted for a right answer, or praised for a wrong one.
  claim result.gold == carried(piece.pattern, piece.gold, 0, seen.to)
  claim result.is_right() == (seen.answer == result.gold)

  // A right answer has kept the gold if the stretch began on it, and has otherwise regained it.
  claim result.began_on_gold == (seen.start == carried(piece.pattern, piece.gold, 0, seen.from))
  claim (result.verdict is :kept) == (seen.answer == result.gold and result.began_on_gold)
  claim (result.verdict is :regained) == (seen.answer == result.gold and not result.began_on_gold)

  // A crossing is blamed only if switching threads there leads to the player's answer.
  claim if result.verdict is :jumped(blamed) {
    is_lost and switch_explains(piece.pattern, seen, blamed.row)
  }

  // Its place, which sets the ring and the letters, is right, and so is which thread went under.
  claim if result.verdict is :jumped(blamed) {
    is_true_suspect(piece.pattern, seen, blamed) and result.suspects.has(blamed)
  }

  // When none does, the review says so, and it never says so otherwise.
  claim (result.verdict is :unexplained)
    == (is_lost
      and every row in seen.from..seen.to { not switch_explains(piece.pattern, seen, row) })

  // Nobody is let off as having made no slip unless they truly kept to one thread.
  claim (result.verdict is :stayed) == (not result.is_right() and not is_lost)

  // The suspects of a slip are just the crossings that fit, once each. No other verdict has any.
  claim result.suspects.is_empty() == (result.verdict is not :jumped(_))
  claim every other in result.suspects { is_true_suspect(piece.pattern, seen, other) }
  claim is_in_order(result.suspects)
  claim every row in seen.from..seen.to {
    if is_lost and switch_explains(piece.pattern, seen, row) {
      any other in result.suspects { other.row == row }
    }
  }

  // None is riskier than the one that's blamed, and a tie goes to the later one.
  claim if result.verdict is :jumped(blamed) {
    every other in result.suspects { other.risk() <= blamed.risk() }
  }

  claim if result.verdict is :jumped(blamed) {
    every other in result.suspects { other.row <= blamed.row or other.risk() < blamed.risk() }
  }

  start = if pause == 0 { piece.gold } else { answers[pause - 1] }
  (from, to) = (piece.stretch_start(pause), piece.pauses[pause])
  stretch = Stretch { from, to, start, answer: answers[pause] }
  gold = piece.gold_place(to)
  began_on_gold = start == piece.gold_place(from)
  var finding = Finding { pause, stretch, gold, began_on_gold, verdict: :unexplained, suspects: [] }
  if stretch.answer == gold {
    finding.verdict = if began_on_gold { :kept } else { :regained }
  } else if stretch.answer == piece.pattern.follow(start, from, to) {
    finding.verdict = :stayed
  } else {
    finding.suspects = suspects(piece.pattern, stretch)
    if likeliest(finding.suspects) is some(blamed) { finding.verdict = :jumped(blamed) }
  }

  finding
}
