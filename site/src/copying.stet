// Copying a link to a piece, and the notice that says how that went.
import browser
import widgets/toasts

import ./design { Design }
import ./link { code_of }

pub action copy_link(design: Design) {
  skip if running

  here = window.location
  address = "{here.origin}{here.pathname}?piece={code_of(design)}"
  if await Clipboard.write(address) {
    toasts.show("Copied. Whoever opens it gets this same piece.")
  } else {
    toasts.show(
      "This browser wouldn’t copy it. The link is {address}",
      kind: :warning,
      duration: 0s,
    )
  }
}

// A copy that's still waiting for the browser will give no notice either.
pub fn take_down_notices() {
  copy_link.stop()

  // The toasts have no call for this, so it presses each one's ×.
  crosses = ".toast [aria-label=Dismiss]"
  for index in reverse 0..Window.find(crosses, "").size { Window.click_match(crosses, index) }
}
