import test_tabs { BrowserTab, css, open_tab, wait }

import ./support/player { heading, numbers_in, wait_for_pause }

test "the game waits while the help is read" with test_tabs {
  tab = open_tab("/")
  tab.click("Begin")
  tab.click("How to play")
  wait(1m)
  tab.press("escape")
  expect heading(tab) == "The bobbins are held."
  tab.click("Carry on")
  wait_for_pause(tab)
  tab.click("How to play")
  tab.press("a")
  tab.click("Got it")
  expect tab.texts(css(".pause")) == ["?", "?", "?"]
}

// The places at which each thread of a diagram's path starts and ends.
fn moves_in(tab: BrowserTab, path: Str) -> List<(Int, Int)> {
  outline = (tab.attribute(css(path), "d") else panic("no outline")).replace("C", " ")
  outline.split('M').list()[1..].map(thread => {
    numbers = numbers_in(thread.replace("V", " "))
    (place_at(numbers[0]), place_at(if thread.has('V') { numbers[0] } else { numbers[6] }))
  })
}

fn place_at(x: F64) -> Int {
  [20.0, 50.0, 80.0, 110.0].find(x) else panic("between two places")
}

test "each of the help's diagrams shows the move that its caption names" with test_tabs {
  tab = open_tab("/")
  tab.click("How to play")
  expect tab.texts(css("figcaption"))
    == ["Cross: left over right, between two pairs", "Twist: right over left, within a pair"]

  // The last path is painted on top.
  expect moves_in(tab, "figure:first-child path:last-child") == [(1, 2)]
  expect moves_in(tab, "figure:first-child path:first-child").sorted() == [(0, 0), (2, 1), (3, 3)]
  expect moves_in(tab, "figure:last-child path:last-child") == [(1, 0), (3, 2)]
  expect moves_in(tab, "figure:last-child path:first-child") == [(0, 1), (2, 3)]
}

test "the help tells of the book, and where it stays" with test_tabs {
  tab = open_tab("/")
  tab.click("How to play")
  for words in ["The sample book", "never leaves this browser"] {
    expect tab.has_text(css(".help"), words)
  }
}
