import test_tabs { BrowserTab, css, wait }

import ./player { answer, played, wait_for_pause }
import ./stocking { four_games, stocked }

with test_tabs

// Which of the open book's games have a picture. Each of the others has to say why it hasn't.
fn pictured(tab: BrowserTab) -> List<Bool> {
  List.filled_by(tab.count(css(".swatch")), i => {
    swatch = ".swatches li:nth-child({i + 1}) .swatch"
    has_picture = tab.count(css("{swatch} .threads")) > 0
    expect tab.has_text(css(swatch), "it would give the gold away") != has_picture
    has_picture
  })
}

fn peek(tab: BrowserTab) -> List<Bool> {
  tab.click("Sample book")
  seen = pictured(tab)
  tab.press("escape")
  if tab.is_visible("Carry on") { tab.click("Carry on") }
  seen
}

test "the piece that's being played is covered from Begin until the last answer" {
  set_time_limit(120s)
  tab = stocked("/?piece=apprentice-42", four_games)
  expect peek(tab) == [true, true, true, true]
  tab.click("Begin")
  for _ in 0..3 {
    // The bobbins are waiting, then moving, and then at a pause.
    for time in [0s, 3s, 15s] {
      wait(time)
      expect peek(tab) == [true, true, false, false]
    }

    answer(tab, "A")
  }

  expect peek(tab) == [true, true, true, true, true]
}

test "another number that has the very same crossings is covered too" {
  tab = stocked("/?piece=apprentice-100", ["apprentice-96 AAA", "apprentice-97 AAA"])
  tab.click("Begin")
  expect peek(tab) == [true, false]
}

test "a game of this piece that another tab finishes comes into the open book covered" {
  tab = played("apprentice-6", [])
  tab.click("Sample book")
  always(
    () => tab.count(css("[data-dye=gold]")) == 0,
    () => { _ = played("apprentice-6", ["E", "D", "F"]) },
  )
  expect pictured(tab) == [false]
}
