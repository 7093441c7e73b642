// The game that's on the page, and the clock that drives it.
import router

import ./book { Kept }
import ./copying
import ./design { Design, highest_number }
import ./game { Game }
import ./lace { Lace }
import ./level { Level }
import ./link { code_of, design_of }
import ./lively { is_lively }
import ./shelf

// After a stall, in a game or a replay, the bobbins go on from about where they were last seen.
pub const longest_frame_millis = 50

// After a hold, the player needs at least this long to find their bobbin again.
const finding_millis = 700

pub var design = first_design()
pub live piece = @design.piece()
pub live lace = Lace(@piece.pattern)
pub var game = Game(@piece)
pub var is_held = false

// The page was opened by a link that names no piece, and the player hasn't yet gone on from there.
pub var is_link_damaged = router.query("piece") is some(code) and design_of(code) is none

// The game on screen is finished, and the browser wouldn't save it.
pub var is_unsaved = false

// This changes whenever a game is opened from the book, so that its review starts afresh.
pub var reopenings = 0

fn first_design() -> Design {
  match router.query("piece") {
    some(code) => design_of(code) else fresh_design(:apprentice)
    none => fresh_design(shelf.book.entries.first()?.kept.design.level else :apprentice)
  }
}

// A dull number is passed over, and its piece isn't mended, since links and kept games may name it.
// Most numbers are lively, so this seldom draws more than twice.
fn fresh_design(level: Level) -> Design {
  claim result.level == level and is_lively(result.piece())

  loop {
    drawn = Design { level, number: 1 + Random.below(highest_number) }
    if is_lively(drawn.piece()) { return drawn }
  }
}

pub fn start_new(level: Level) { start(fresh_design(level)) }

pub fn repeat_piece() { reset_game() }

pub fn reopen(kept: Kept) {
  start(kept.design)
  @game = Game.finished(@piece, kept.answers)
  @reopenings += 1
}

fn start(chosen: Design) {
  @design = chosen
  @is_link_damaged = false
  router.replace("?piece={code_of(@design)}")
  reset_game()
}

// Every new, repeated or reopened game comes through here, and so does every way out of a review.
fn reset_game() {
  copying.take_down_notices()
  @game = Game(@piece)
  @is_held = false
  @is_unsaved = false
}

pub fn begin() {
  @game.begin()
  @is_link_damaged = false
}

pub fn hold() { @is_held = @game.is_running() }
pub fn carry_on() { @is_held = false }

pub fn point_to(place: Int) {
  if @game.phase != :asking { return }
  @game.point_to(place)
  if @game.phase == :finished { @is_unsaved = not shelf.keep(@design, @game.answers) }
}

task work {
  run while @game.is_running() and not @is_held

  if @game.millis_left_to_settle() < finding_millis { await sleep(1ms * finding_millis) }
  var last_frame = await Window.next_frame()
  loop {
    now = await Window.next_frame()
    @game.advance((now.round() - last_frame.round()).to_int_clamped(0, longest_frame_millis))
    last_frame = now
  }
}

task hold_when_away {
  loop {
    await Window.wait_for(["blur", "visibilitychange"])
    hold()
  }
}
