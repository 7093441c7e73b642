import ./support/samples { pattern_of }

test "a cloth stitch takes two pairs through each other" {
  cloth = pattern_of(4, [[1], [0, 2], [1]])
  expect [0, 1, 2, 3].map(thread => cloth.follow(thread, 0, 3)) == [2, 3, 0, 1]
  expect [0, 1, 2, 3].map(done => cloth.follow(1, 0, done)) == [1, 2, 3, 3]
  expect cloth.follow(1, 1, 3) == 0
}

test "a cross is left over right, and a twist is right over left" {
  half = pattern_of(4, [[1], [0, 2]])
  expect [0, 1, 2, 3].map(place => half.rows[0].layer(place)) == [:resting, :over, :under, :resting]
  expect [0, 1, 2, 3].map(place => half.rows[1].layer(place)) == [:under, :over, :under, :over]
}

test "a row only has the crossings that its turn allows, and an empty one is left out" {
  var made = Pattern(6)
  made.add_row(:cross, 100, _ => true)
  made.add_row(:cross, 100, _ => false)
  made.add_row(:twist, 100, _ => true)
  expect made.rows.map(row => row.lefts) == [[1, 3], [0, 2, 4]]
}
