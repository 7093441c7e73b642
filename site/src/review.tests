import ./support/samples { two_stitches }

fn verdicts(answers: [Int]) -> List<Verdict> {
  review(two_stitches(), answers).map(finding => finding.verdict)
}

expect verdicts([3, 1]) == [:kept, :kept]
expect verdicts([2, 1]) == [:unexplained, :regained]

test "one slip is blamed once, however long the wrong thread is followed" {
  expect verdicts([0, 2]) is [:jumped(Suspect { row: 0, place: 1, .. }), :stayed]
}

test "a second slip is traced from the thread that the player had chosen" {
  expect verdicts([0, 0]) is [:jumped(_), :jumped(Suspect { row: 4, place: 0, .. })]
}

test "a crossing before the last right answer is never blamed" {
  // The gold thread meets the thread that ends in place 2 in the first row, and again in the last.
  expect verdicts([3, 2]) is [:kept, :jumped(Suspect { row: 5, .. })]
  expect review(two_stitches(), [3, 2])[1].suspects.size == 1
}
