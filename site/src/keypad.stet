// The bobbins' letters as buttons, for where the bobbins themselves are too close for a thumb.
import page

import ./fan { letter, spacing }
import ./pillow { drawn_scale }
import ./play
import ./windows { WindowWatcher, may_have_room_below }

// These are in CSS pixels.
const thumb = 44
const roomy = 60

// The buttons come up where "Hold" was, so a press this soon may have been meant for that.
const too_soon = 500ms

const question = ".prompt [role=status]"

// The part of the window's foot that the buttons may take up.
data Room { left: Int, width: Int, height: Int }

// Each button is `width` by `height` pixels.
data Grid { columns: Int, rows: Int, width: Int, height: Int }

// Lays the buttons out in a room of this many pixels, in as few rows as will do.
fn grid_for(buttons: Int, width: Int, height: Int) -> Grid? {
  require 1 <= buttons <= 16
  claim if result is some(grid) {
    grid.columns * grid.rows >= buttons and grid.width >= 44 and grid.height >= 44
  }

  claim if result is some(grid) {
    grid.columns * grid.width <= width and grid.rows * grid.height <= height
  }

  claim (result is none) == (width < 44 or height < 44 or (width / 44) * (height / 44) < buttons)

  if width < thumb { return none }
  rows = buttons.ceil_div(width / thumb)
  if rows * thumb > height { return none }
  columns = buttons.ceil_div(rows)
  Grid { columns, rows, width: min(width / columns, roomy), height: min(height / rows, roomy) }
}

// It lies over the foot of the window and takes no room in the page, so the pillow stays put.
pub view Keypad() {
  var may_fit = may_have_room_below()
  var room: Room? = none
  var is_ready = false

  // A press goes by when it began, since its click only comes when the finger lifts.
  var was_ready_when_pressed = false

  task get_ready {
    await sleep(too_soon)
    @is_ready = true
  }

  task follow_question {
    run while @may_fit

    await page.watch_rect(question, _ => @room = room_if_needed())
  }

  fn measure_again() {
    @may_fit = may_have_room_below()
    @room = if @may_fit { room_if_needed() } else { none }
  }

  // A click that comes from a key or a screen reader has no count, and may have had no press.
  fn answer(place: Int, click: PointerEvent) {
    may_answer = if click.click_count == 0 { @is_ready } else { @was_ready_when_pressed }
    if may_answer { play.point_to(place) }
  }

  <WindowWatcher on.resize={measure_again()}/>

  Room { left, width, height } = @room else return
  grid = grid_for(play.lace.bobbins, width, height) else return

  <div
    class="keypad"
    role="group"
    aria-label="The bobbins’ letters"
    style.left="{left}px"
    style.width="{width}px"
    style.height="{height}px"
    style.grid-template-columns="repeat({grid.columns}, {grid.width}px)"
    style.grid-auto-rows="{grid.height}px"
  >
    for place in 0..play.lace.bobbins {
      // A press that's too soon doesn't take the focus either, or Space would then answer with it.
      <button
        class="plain"
        on.pointerdown={@was_ready_when_pressed = @is_ready}
        on.mousedown={if not @was_ready_when_pressed { event.prevent_default() }}
        on.click={answer(place, event)}
      >
        {letter(place)}
      </button>
    }
  </div>
}

// The window below the question, unless the bobbins are far enough apart.
fn room_if_needed() -> Room? {
  (whole, pillow, words) =
    (try page.rect("html"), try page.rect(".pillow"), try page.rect(question))
  if spacing * drawn_scale(play.lace.bobbins, pillow.width, pillow.height) >= F64(thumb) {
    return none
  }

  height = F64(Window.size().1) - words.y - words.height

  // A question that's beside the pillow has only its own column below it.
  column = if words.x >= pillow.x + pillow.width { words } else { whole }
  Room {
    left: try column.x.ceil().to_int(),
    width: try column.width.floor().to_int(),
    height: try height.floor().to_int(),
  }
}
