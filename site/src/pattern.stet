// A pattern is the one record of what the bobbins do. The moving bobbins, the drawn lace and the
// review are all worked out from it.
//
// Bobbins lie in *places*, counted from 0 at the left, and places 0 and 1 are the first pair.
// A *thread* is named by the place where it starts.

// A twist passes the right bobbin of a pair over the left one. A cross passes the right bobbin of
// one pair over the left bobbin of the next.
pub type Turn = cross | twist

pub type Layer = resting | under | over
pub type Millis = Int where it >= 1

// The crossings that are made at one time. Each is named by the left one of its two places.
pub type Row { pub readonly turn: Turn, pub readonly lefts: List<Int>, pub readonly millis: Millis }
  // A row has only one kind of turn, so no bobbin can be in two of its crossings.
  claim every left in @lefts { left >= 0 and turn_at(left) == @turn }

pub fn turn_at(left: Int) -> Turn {
  claim if left >= 0 { (result == :twist) == (left / 2 == (left + 1) / 2) }

  if left % 2 == 0 { :twist } else { :cross }
}

// Where this row takes the bobbin that's in `place`.
pub fn Row.moved(self, place: Int) -> Int {
  if @lefts.has(place) {
    place + 1
  } else if place > 0 and @lefts.has(place - 1) {
    place - 1
  } else {
    place
  }
}

// Whether the bobbin that's in `place` passes over its neighbor in this row, or under it.
pub fn Row.layer(self, place: Int) -> Layer {
  // A cross is left over right, and a twist is right over left.
  spec is_left = @lefts.has(place)
  spec is_right = any left in @lefts { place == left + 1 }
  claim (result == :over) == (if @turn == :cross { is_left } else { is_right })
  claim (result == :under) == (if @turn == :cross { is_right } else { is_left })

  to = @moved(place)
  if to == place { return :resting }
  if (to > place) == (@turn == :cross) { :over } else { :under }
}

// A bobbin only moves by trading places with a neighbor, and just one of the two is on top.
pub proof fn bobbins_trade_places(row: Row, place: Size) {
  spec to = row.moved(place)
  claim place - 1 <= to <= place + 1 and row.moved(to) == place
  claim (to == place + 1) == row.lefts.has(place)
  claim (row.layer(place) == :resting) == (to == place)
  claim (row.layer(place) == :over) == (row.layer(to) == :under)
}

pub type Pattern { pub readonly bobbins: Size, pub readonly rows: List<Row> }
  claim every row in @rows {
    every left in row.lefts { left + 1 < @bobbins }
  }

pub fn Pattern.new(bobbins: Size) -> Pattern { Pattern { bobbins, rows: [] } }

// Adds a row that makes `turn` wherever that can be made and `is_wanted` says so of its left place.
pub fn Pattern.add_row(edit self, turn: Turn, millis: Millis, is_wanted: fn(Int) -> Bool) {
  var lefts = List<Int>()
  for left in 0..@bobbins - 1 {
    if turn_at(left) == turn and is_wanted(left) { lefts.push(left) }
  }

  // A row with nothing to do would look like a pause.
  if not lefts.is_empty() { @rows.push(Row { turn, lefts, millis }) }
}

// Where a bobbin lies once `to` rows are done, if it lay in `place` when `from` rows were done.
pub fn Pattern.follow(self, place: Int, from: Int, to: Int) -> Int {
  require 0 <= place < @bobbins and 0 <= from <= to <= @rows.size
  claim result == carried(self, place, from, to)

  var now = place
  for row in from..to { now = @rows[row].moved(now) }
  now
}

// What `follow` means, for claims to use.
pub spec fn carried(pattern: Pattern, place: Int, from: Int, to: Int) -> Int {
  claim if 0 <= place < pattern.bobbins { 0 <= result < pattern.bobbins }

  if not (0 <= place < pattern.bobbins and 0 <= from < to <= pattern.rows.size) { return place }
  pattern.rows[to - 1].moved(carried(pattern, place, from, to - 1))
}

// However many rows are done, no thread has left the pillow, and no two share a bobbin.
pub proof fn every_bobbin_keeps_one_thread(pattern: Pattern, thread: Int, other: Int, done: Int) {
  require 0 <= thread < pattern.bobbins and 0 <= done <= pattern.rows.size
  claim 0 <= carried(pattern, thread, 0, done) < pattern.bobbins
  claim (carried(pattern, thread, 0, done) == carried(pattern, other, 0, done)) == (thread == other)

  if done > 0 {
    every_bobbin_keeps_one_thread(pattern, thread, other, done - 1)
  }
}

// Following a bobbin all the way is the same as taking it up again part of the way down.
pub proof fn carries_on(pattern: Pattern, place: Int, from: Int, midway: Int, to: Int) {
  require 0 <= place < pattern.bobbins and 0 <= from <= midway <= to <= pattern.rows.size
  claim carried(pattern, carried(pattern, place, from, midway), midway, to)
    == carried(pattern, place, from, to)

  if to > midway { carries_on(pattern, place, from, midway, to - 1) }
}

// Bobbins that begin a stretch in different places end it in different places.
pub proof fn never_merge(pattern: Pattern, place: Int, other: Int, from: Int, to: Int) {
  require 0 <= place < pattern.bobbins and 0 <= from <= to <= pattern.rows.size
  claim (carried(pattern, place, from, to) == carried(pattern, other, from, to)) == (place == other)

  if to > from { never_merge(pattern, place, other, from, to - 1) }
}

// Two threads meet in a row if they trade places in it.
pub spec fn meet(pattern: Pattern, thread: Int, other: Int, row: Int) -> Bool {
  thread != other
    and carried(pattern, thread, 0, row + 1) == carried(pattern, other, 0, row)
    and carried(pattern, other, 0, row + 1) == carried(pattern, thread, 0, row)
}
