// Whether a piece's gold travels enough to be worth following. One whose gold doesn't is *dull*.
import ./pattern { carried }
import ./piece { Piece }

const fewest_places_in_stretch = 3

// Whether the gold is in this place at the start or the end of a row in `from..to`.
spec fn visits(piece: Piece, place: Int, from: Int, to: Int) -> Bool {
  any done in from..=to { carried(piece.pattern, piece.gold, 0, done) == place }
}

spec fn visited(piece: Piece, from: Int, to: Int) -> Int {
  range_list(0, piece.pattern.bobbins).count(place => visits(piece, place, from, to))
}

pub fn is_lively(piece: Piece) -> Bool {
  spec crosses_pillow = 2 * visited(piece, 0, piece.pattern.rows.size) > piece.pattern.bobbins
  spec keeps_going = every pause, end in piece.pauses {
    visited(piece, if pause == 0 { 0 } else { piece.pauses[pause - 1] }, end) >= 3
  }

  claim result == (crosses_pillow and keeps_going)

  for pause, end in piece.pauses {
    if count_places(piece, piece.stretch_start(pause), end) < fewest_places_in_stretch {
      return false
    }
  }

  count_places(piece, 0, piece.pattern.rows.size) > piece.pattern.bobbins / 2
}

fn count_places(piece: Piece, from: Int, to: Int) -> Int {
  require 0 <= from <= to <= piece.pattern.rows.size
  claim result == visited(piece, from, to)

  path = List.filled_by(to - from + 1, rows => piece.gold_place(from + rows))
  var count = 0
  for place in 0..piece.pattern.bobbins {
    if path.has(place) { count += 1 }
  }

  count
}

// What would spoil a game: a stretch in which the gold only goes back and forth between two places.
pub proof fn never_just_shuttles(piece: Piece, pause: Int, one: Int, other: Int) {
  require 0 <= pause < piece.pauses.size and is_lively(piece)

  spec from = piece.stretch_start(pause)
  spec to = piece.pauses[pause]
  claim any place in 0..piece.pattern.bobbins {
    place != one and place != other and visits(piece, place, from, to)
  }

  counts_two_at_most(piece, from, to, one, other, piece.pattern.bobbins)
}

// Among the first so many places, only `one` and `other` count, unless the gold visits some other.
proof fn counts_two_at_most(piece: Piece, from: Int, to: Int, one: Int, other: Int, places: Size) {
  claim range_list(0, places).count(place => visits(piece, place, from, to))
      <= Int(0 <= one < places) + Int(0 <= other < places)
    or any place in 0..places {
      place != one and place != other and visits(piece, place, from, to)
    }

  if places > 0 { counts_two_at_most(piece, from, to, one, other, places - 1) }
}
