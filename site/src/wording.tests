import ./blame { Stretch, suspects }
import ./design { Design }
import ./review { review }
import ./support/samples { two_stitches }

fn said(answers: [Int], pause: Int) -> List<Text> {
  finding = review(two_stitches(), answers)[pause]
  [title(finding), outcome(finding), explanation(finding, two_stitches().pattern) else ""]
}

expect said([3, 1], 0) == ["On the gold", "You chose D, and it was gold.", ""]

expect said([0, 2], 0) == [
  "A slip at row 1",
  "You chose A, but D was gold.",
  "In the cross of B and C, the gold thread went over the one you chose. No other crossing fits.",
]

expect said([0, 2], 1) == [
  "Still astray",
  "You chose C, but B was gold.",
  "There was no new slip. You kept to your thread from pause 1.",
]

expect said([3, 0], 1) == [
  "No crossing to blame",
  "You chose A, but B was gold.",
  "No single switch leads there: the gold thread never met that one in rows 4 to 6.",
]

expect said([0, 1], 1)[0] == "Back on the gold"

expect said([0, 0], 1)[2]
  .starts_with("In the twist of A and B, your thread from pause 1 went under")

test "the headline tells of the first loss" {
  expect headline(review(two_stitches(), [3, 1])) == "You found the gold at every pause."
  expect headline(review(two_stitches(), [0, 0])) == "You likely lost the gold at row 1."
  expect headline(review(two_stitches(), [3, 0])) == "You lost the gold before pause 2."
}

test "a replay says flatly that no switch fits only if none from the gold does" (
  design: Design,
  first: u8,
) {
  piece = design.piece()
  for second in 0..piece.pattern.bobbins {
    for finding in review(piece, [Int(first) % piece.pattern.bobbins, second]) {
      if finding.verdict is not :unexplained { continue }
      from_gold = Stretch { ..finding.stretch, start: piece.gold_place(finding.stretch.from) }
      caption = commentary(finding, finding.stretch.from)
      if caption == "No single switch leads to your answer." {
        expect suspects(piece.pattern, from_gold).is_empty()
      } else {
        expect from_gold != finding.stretch and caption.contains("answer at pause 1")
      }
    }
  }
}
