import ./support/samples { two_stitches }

fn work_stretch(edit game: Game) {
  for _ in 0..100 { game.advance(100) }
}

test "nothing moves until the game has begun and the eye has settled" {
  var game = Game(two_stitches())
  work_stretch(edit game)
  expect game.phase == :showing
  game.begin()
  game.advance(1199)
  expect game.phase == :settling and game.moment() == (0, 0.0)
  game.advance(1)
  game.advance(125)
  expect game.moment() == (0, 0.25)
}

test "the bobbins wait at each pause for just one answer" {
  var game = Game(two_stitches())
  game.begin()
  game.point_to(0)
  work_stretch(edit game)
  expect game.phase == :asking and game.rows_done == 3
  game.point_to(3)
  game.point_to(2)
  work_stretch(edit game)
  game.point_to(1)
  expect game.phase == :finished and game.answers == [3, 1]
}
