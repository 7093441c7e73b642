// Measures where the letter buttons can go. The question is working.stet's, and the pillow is
// pillow.stet's.
import page

import ./fan { spacing }
import ./grid { thumb }
import ./pillow { drawn_scale }
import ./play
import ./windows { WindowWatcher, may_have_room_below }

const question = ".prompt [role=status]"

// The part of the window's foot that the buttons may take up.
pub data Room { left: Int, width: Int, height: Int }

// Keeps `room` up to date as the window changes and the question moves. It draws nothing.
pub view RoomWatcher(edit room: Room?) {
  var may_have_room = may_have_room_below()

  task follow_question {
    run while @may_have_room

    await page.watch_rect(question, _ => @room = room_if_needed())
  }

  fn measure_again() {
    @may_have_room = may_have_room_below()
    @room = if @may_have_room { room_if_needed() } else { none }
  }

  <WindowWatcher on.resize={measure_again()}/>
}

// The window below the question, unless the bobbins are far enough apart.
fn room_if_needed() -> Room? {
  (whole, pillow, words) =
    (try page.rect("html"), try page.rect(".pillow"), try page.rect(question))
  if spacing * drawn_scale(play.lace.bobbins, pillow.width, pillow.height) >= F64(thumb) {
    return none
  }

  height = F64(Window.size().1) - words.y - words.height

  // A question that's beside the pillow has only its own column below it.
  column = if words.x >= pillow.x + pillow.width { words } else { whole }
  Room {
    left: try column.x.ceil().to_int(),
    width: try column.width.floor().to_int(),
    height: try height.floor().to_int(),
  }
}
