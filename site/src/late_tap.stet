// The letter buttons come up where "Hold" was, so a press this soon may have been meant for that.
pub const too_soon = 500ms

// Whether the letter buttons may answer, in one pause. A press goes by when it lands, since its
// click only comes when the finger lifts.
pub type TapGuard { has_waited: Bool = false, pub readonly is_press_in_time: Bool = false }
  claim @has_waited or not @is_press_in_time

pub fn TapGuard.new() -> TapGuard { TapGuard {} }

// The pause has lasted for `too_soon`. A finger that's already down is still too soon.
pub fn TapGuard.end_wait(edit self) { @has_waited = true }

pub fn TapGuard.press(edit self) { @is_press_in_time = @has_waited }

// A click that comes from a key or a screen reader has no count, and may have had no press.
pub fn TapGuard.allows(self, click_count: Int) -> Bool {
  claim @has_waited or not result

  if click_count == 0 { @has_waited } else { @is_press_in_time }
}
