// All that the views ask about the window's shape. A style sheet can't share a media query with the
// code or with another sheet, so each of these names its copies, and they name it.

// A window this short has no height for the words below the pillow.
const short = "(height <= 28.5rem)"

// working.css explains this layout, and app.css has its query too. Theirs also has
// `or (width > 40rem)`, which adds no window when the text is large.
pub fn is_phone_on_its_side() -> Bool { Window.matches_media("{short} and (width > 640px)") }

// Whether there may be room below the question, in a window that's narrow, short or very tall. In
// any other, `.stage` in working.css gives all the spare height to the pillow.
pub fn may_have_room_below() -> Bool {
  Window.matches_media("(max-width: 40rem), {short}, (min-height: 60rem)")
}

// finished.css has this query too, for the loupes.
pub fn is_wide() -> Bool { Window.matches_media("(min-width: 48rem)") }

// Text is large from 17 px, as it is for `--large-text-height` in working.css. The line is drawn
// halfway there from 16, since the window's width is rounded.
const large_rem_pixels = 16.5

// A media query can't give the size of a rem, but the larger that is, the fewer fill the window.
pub fn is_text_large() -> Bool {
  Window.matches_media("(width < {F64(Window.size().0) / large_rem_pixels}rem)")
}

// Tells a view to ask again, whenever the window's size changes. It draws nothing.
pub view WindowWatcher(on.resize) {
  task follow_window {
    loop {
      await Window.wait_for(["resize"])
      on.resize()
    }
  }
}
