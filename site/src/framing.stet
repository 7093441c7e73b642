// With large text, a phone on its side has no room for both the header and the game.
import page

import ./play
import ./windows { WindowWatcher, is_phone_on_its_side, is_text_large }

// Scrolls to the game when a piece opens, the phone is turned or the font's size changes. It draws
// nothing.
pub view KeepInView(id: Str) {
  var is_on_its_side = is_phone_on_its_side()
  var header_size: (F64, F64)? = none

  // The window's own height won't do. A phone changes it as the player scrolls up to the header.
  task follow_header {
    run while @is_on_its_side

    await page.watch_rect("header", box => @header_size = box.map(it => (it.width, it.height)))
  }

  task scroll_to_game {
    run while @is_on_its_side
    restart on play.design, @header_size

    if is_text_large() { Window.scroll_into_view(id) }
  }

  <WindowWatcher on.resize={@is_on_its_side = is_phone_on_its_side()}/>
}
