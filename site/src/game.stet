// One game, from the showing of the gold bobbin to the last answer.
import ./piece { Piece }

// The bobbins wait this long before each stretch, so that the player's eye can settle on one.
const settling_millis = 1200

pub type Phase = showing | settling | working | asking | finished

// `elapsed` is the milliseconds spent so far on settling, or on the row that's being worked.
pub type Game {
  pub readonly piece: Piece,
  pub readonly phase: Phase = :showing,
  pub readonly rows_done: Int = 0,
  pub readonly answers: List<Int> = [],
  elapsed: Int = 0,
}
  claim every answer in @answers { 0 <= answer < @piece.pattern.bobbins }
  // The game is over just when every pause has its answer, and by then every row has been worked.
  claim @answers.size <= @piece.pauses.size
  claim (@phase == :finished) == (@answers.size == @piece.pauses.size)
  claim if @phase == :finished { @rows_done == @piece.pattern.rows.size }
  // The bobbins never go past a pause that hasn't been answered, and only stop to ask at one.
  claim if @phase != :finished { 0 <= @rows_done <= @piece.pauses[@answers.size] }
  claim if @phase != :finished {
    (@phase == :asking) == (@rows_done == @piece.pauses[@answers.size])
  }
  // Nothing has moved while the gold is on show.
  claim if @phase == :showing { @rows_done == 0 and @answers.is_empty() }
  // No time is left over to shorten a wait, and no row is drawn past its end.
  claim @elapsed >= 0 and (@phase is :settling | :working or @elapsed == 0)
  claim if @phase == :working { @elapsed < @piece.pattern.rows[@rows_done].millis }

pub fn Game.new(take piece: Piece) -> Game {
  claim result.rows_done == 0 and result.answers.is_empty()
  claim result.phase == :showing and identical(result.piece, piece)

  Game { piece }
}

// A game that was played before, as it stood after its last answer.
pub fn Game.finished(take piece: Piece, take answers: List<Int>) -> Game {
  require answers.size == piece.pauses.size
  require answers.all(place => 0 <= place < piece.pattern.bobbins)
  claim result.phase == :finished and result.answers == answers and identical(result.piece, piece)

  Game { rows_done: piece.pattern.rows.size, piece, phase: :finished, answers }
}

pub fn Game.is_running(self) -> Bool { @phase is :settling | :working }

// Whether seeing this piece's lace could give the game away. Another number may have the very same
// crossings, and the gold could be traced on those, so this goes by the pattern.
pub fn Game.must_hide(self, piece: Piece) -> Bool {
  spec is_under_way = @phase != :showing and @answers.size < @piece.pauses.size
  claim result == (is_under_way and piece.pattern == @piece.pattern)

  @phase is :settling | :working | :asking and piece.pattern == @piece.pattern
}

pub fn Game.millis_left_to_settle(self) -> Int {
  if @phase == :settling { settling_millis - @elapsed } else { 0 }
}

pub fn Game.begin(edit self) {
  claim @rows_done == old @rows_done and @answers == old @answers
  claim identical(@piece, old @piece)
  claim if old @phase == :showing { @phase == :settling } else { identical(self, old self) }

  if @phase == :showing { @phase = :settling }
}

pub fn Game.advance(edit self, millis: Size) {
  // However late a frame comes, no row is skipped.
  claim old @rows_done <= @rows_done <= old @rows_done + 1
  claim @answers == old @answers and identical(@piece, old @piece)

  // The wait and each row end as soon as they've had their whole time, and never sooner.
  spec spent = old @elapsed + millis
  claim match old @phase {
    :settling => @rows_done == old @rows_done
      and @phase == (if spent >= settling_millis { :working } else { :settling })
    :working => @phase is :working | :asking
      and (@rows_done > old @rows_done) == (spent >= @piece.pattern.rows[old @rows_done].millis)
    else => identical(self, old self)
  }

  claim if @phase is :settling | :working {
    @elapsed == (if @phase == old @phase and @rows_done == old @rows_done { spent } else { 0 })
  }

  if not @is_running() { return }
  @elapsed += millis
  if @phase == :settling {
    if @elapsed < settling_millis { return }
    @phase = :working
  } else {
    if @elapsed < @piece.pattern.rows[@rows_done].millis { return }
    @rows_done += 1
    if @rows_done == @piece.pauses[@answers.size] { @phase = :asking }
  }

  @elapsed = 0
}

pub fn Game.point_to(edit self, place: Int) {
  require 0 <= place < @piece.pattern.bobbins
  claim never panics
  claim @rows_done == old @rows_done and identical(@piece, old @piece)
  claim if old @phase == :asking {
    @answers == old @answers + [place] and @phase is :settling | :finished
  } else {
    identical(self, old self)
  }

  if @phase != :asking { return }
  @answers.push(place)
  @phase = if @answers.size == @piece.pauses.size { :finished } else { :settling }
}

// The row to draw, and how much of it has been worked, from 0 to 1.
pub fn Game.moment(self) -> (Int, F64) {
  claim never panics

  // Bobbins that are at rest are drawn just where the rows that are done have left them.
  claim result.0 == min(@rows_done, @piece.pattern.rows.size - 1)
  claim if @phase != :working {
    result.1 == (if result.0 == @rows_done { 0.0 } else { 1.0 })
  }

  rows = @piece.pattern.rows
  if @rows_done == rows.size { return (@rows_done - 1, 1.0) }
  if @phase != :working { return (@rows_done, 0.0) }
  (@rows_done, F64(@elapsed) / F64(rows[@rows_done].millis))
}
