// With large text, a phone on its side has no room for both the header and the game.
import page

import ./play

// With large text, this is where working.css puts the words beside the pillow.
const phone_on_its_side = "(min-width: 641px) and (max-height: 28.5rem)"

// Scrolls to the game when a piece opens, the phone is turned or the font's size changes. It draws
// nothing.
pub view KeepInView(id: Str) {
  var is_on_its_side = Window.matches_media(phone_on_its_side)
  var header_size: (F64, F64)? = none

  task follow_window {
    loop {
      await Window.wait_for(["resize"])
      @is_on_its_side = Window.matches_media(phone_on_its_side)
    }
  }

  // The window's own height won't do. A phone changes it as the player scrolls up to the header.
  task follow_header {
    run while @is_on_its_side

    await page.watch_rect("header", box => @header_size = box.map(it => (it.width, it.height)))
  }

  task scroll_to_game {
    run while @is_on_its_side
    restart on play.design, @header_size

    if is_text_large() { Window.scroll_into_view(id) }
  }
}

// Whether a rem is 17 px or more. A media query can only tell that from the window's width in rems.
fn is_text_large() -> Bool {
  Window.matches_media("(width < {F64(Window.size().0) / 16.5}rem)")
}
