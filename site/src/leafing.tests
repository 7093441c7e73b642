import clock { FakeClock }
import test_tabs { BrowserTab, css, open_blank_tab, open_tab, role, wait }

import ./support/player {
  answer, begun, bobbin_order, heading, play_through, played, wait_for_pause,
}
import ./support/stocking { four_games, hundred_games, nth_game, saved_text, standing, stocked }

with test_tabs

const blank = "No lace yet. Finish a piece, and it will be kept here."

fn games(tab: BrowserTab) -> List<Text> { tab.texts(css(".swatch")) }

// It's 20:00 UTC on 7 January, which is early on the 8th in Tokyo.
test "a new book keeps a game, with its local date"
    with Clock = FakeClock { ms: 1_799_352_000_000 } {
  tab = open_blank_tab()
  tab.set_time_zone("Asia/Tokyo")
  tab.visit("/?piece=apprentice-42")
  tab.click("Sample book")
  expect tab.is_visible(blank) and games(tab).is_empty()
  tab.click("Close")

  play_through(tab, "AEC")
  tab.reload()
  tab.click("Sample book")
  expect games(tab) == ["Apprentice’s piece no. 42 8 Jan 2027 0 of 3 right"]
  expect not tab.is_visible(blank)
}

test "the book lists the games that were played, newest first, and marks a repeat" {
  set_time_limit(120s)
  tab = played("apprentice-42", "AEC")
  tab.click("Same piece again")
  play_through(tab, "HCC")
  tab.visit("/?piece=apprentice-6")
  play_through(tab, "EDF")
  tab.visit("/?piece=virtuoso-42")
  play_through(tab, "BGEGC")
  tab.click("Sample book")
  expect games(tab) == [
    "Virtuoso’s piece no. 42 1 Mar 2027 1 of 5 right",
    "Apprentice’s piece no. 6 1 Mar 2027 0 of 3 right",
    "Apprentice’s piece no. 42 1 Mar 2027 Repeat 2 of 3 right",
    "Apprentice’s piece no. 42 1 Mar 2027 0 of 3 right",
  ]
}

test "the book holds the bobbins, and keeps its keys from the game" {
  tab = stocked("/?piece=apprentice-42", four_games)
  tab.click("Begin")
  wait(3s)
  tab.click("Sample book")
  order = bobbin_order(tab)
  wait(1m)
  tab.press("escape")
  wait(1m)
  expect games(tab).is_empty() and heading(tab) == "The bobbins are held."
  expect bobbin_order(tab) == order

  tab.click("Carry on")
  wait_for_pause(tab)
  tab.click("Sample book")
  tab.press("h")
  tab.press("escape")
  expect tab.texts(css(".pause")) == ["?", "?", "?"]
  tab.press("h")
  expect tab.texts(css(".pause")) == ["H", "?", "?"]
}

test "two tabs see each other's games without a reload, even in a book that's open" {
  set_time_limit(120s)
  (first, second) = (begun("apprentice-6"), begun("apprentice-6"))
  for (tab, answers) in [(first, "EDF"), (second, "BGC")] {
    answer(tab, answers)
    tab.click("Sample book")
  }

  for tab in [first, second] {
    expect standing(tab)[..2] == ["Apprentice", "Last 1: 0 of 3 right"]
    expect games(tab) == [
      "Apprentice’s piece no. 6 1 Mar 2027 Repeat 3 of 3 right",
      "Apprentice’s piece no. 6 1 Mar 2027 0 of 3 right",
    ]
  }
}

test "the book opens with a game that its tab never heard of" {
  tab = open_tab("/")
  tab.store(:unsent, "book/unheard", saved_text(1, "apprentice-6 EDF"), is_heard: false)
  tab.click("Sample book")
  expect games(tab).size == 1
}

test "damaged games are counted and left out, and a full browser loses none of the rest" {
  set_time_limit(120s)
  tab = stocked("/?piece=apprentice-42", [
    "apprentice-6 EDF", "apprentice-0 AAA", "apprentice-42 AE", "apprentice-42 AIC",
  ])
  good = "Apprentice’s piece no. 6 1 Mar 2027 0 of 3 right"
  tab.click("Sample book")
  expect games(tab) == [good] and tab.is_visible("The book couldn’t read 3 saved games.")
  tab.click("Close")

  play_through(tab, "AEC")
  tab.set_storage_full(true)
  tab.click("New piece")
  play_through(tab, "AAA")
  expect tab.count(css(".finding")) == 3 and tab.has_text(role(:alert), "wasn’t saved")
  tab.reload()
  tab.click("Sample book")
  expect games(tab) == ["Apprentice’s piece no. 42 1 Mar 2027 0 of 3 right", good]
  expect tab.is_visible("The book couldn’t read 3 saved games.")
}

test "every game of a full book can be reached, and its oldest is still a repeat" {
  set_time_limit(120s)
  tab = stocked("/?piece=virtuoso-99", hundred_games())
  play_through(tab, "AAAAA")
  tab.click("Sample book")
  expect standing(tab).has("Virtuoso") and not standing(tab).has("Apprentice")
  var seen = List<Text>()
  for page in 1..=9 {
    if page > 1 { tab.click("Older") }
    expect tab.is_visible("Page {page} of 9")
    seen.append(games(tab))
  }

  expect seen.size == 100 and tab.is_disabled("Older")
  for i in 0..99 { expect seen[i].starts_with("Virtuoso’s piece no. {99 - i} ") }
  expect seen[99] == "Apprentice’s piece no. 42 1 Mar 2027 Repeat 2 of 3 right"
  tab.click("Newer")
  expect games(tab) == seen[84..96]
}

fn thirty_games() -> List<Text> { List.filled_by(30, i => "apprentice-{i + 1} AAA") }

test "the keyboard opens the book, turns its pages and chooses a game" {
  set_time_limit(120s)
  tab = stocked("/", thirty_games())
  tab.press_in("Sample book", "enter")
  for (key, page) in [("left", 1), ("end", 3), ("right", 3), ("left", 2), ("home", 1)] {
    tab.press(key)
    expect tab.is_visible("Page {page} of 3")
  }

  // The keys go on working once the game that had the focus has gone.
  tab.press_in(nth_game(5), "right")
  for key in ["right", "tab", "tab", "enter"] { tab.press(key) }
  expect tab.address() == "/?piece=apprentice-5"
}

test "an arrow with Ctrl, Alt or Meta held turns no page" {
  tab = stocked("/", thirty_games()[..13])
  tab.click("Sample book")
  for held in ["ctrl", "alt", "meta"] {
    tab.press("{held}+right")
    expect tab.is_visible("Page 1 of 2")
  }

  tab.press("right")
  expect tab.is_visible("Page 2 of 2") and games(tab).size == 1
}

test "the book fits a phone, where a turned page starts at its top" {
  set_time_limit(120s)
  (width, height) = each((320, 480), (390, 800), (667, 300))
  tab = stocked("/", thirty_games())
  tab.resize(width, height)
  expect not tab.overflows_horizontally(css("html"))
  tab.tap("Sample book")
  tab.focus(nth_game(12))
  for box in ["Close", "Newer", "Older"].map(name => tab.bounding_box(name)) {
    expect box.y >= 0.0 and box.y + box.height <= F64(height) and box.x + box.width <= F64(width)
  }

  tab.tap("Older")
  expect tab.bounding_box(nth_game(1)).y >= tab.bounding_box(css(".leaf")).y
  expect not tab.overflows_horizontally(css(".leaf"))
  pictures = tab.bounding_boxes(css(".picture"))
  expect pictures.all(it => it.width == pictures[0].width)
  tab.tap(nth_game(12))
  expect tab.address() == "/?piece=apprentice-7"
}

test "emptying the book asks first, and leaves the sound and the review alone" {
  set_time_limit(120s)
  var earlier: List<Text> = ["apprentice-1 CCC", "apprentice-2 BAE"]
  for number in 3..=11 { earlier.push("apprentice-{number} DDD") }
  tab = stocked("/?piece=apprentice-12", earlier)
  play_through(tab, "DDD")
  review = tab.texts(css("main"))
  for button in ["Sound", "Sample book", "Empty the book", "Keep it"] { tab.click(button) }
  expect games(tab).size == 12
  expect standing(tab)[..3]
    == ["Apprentice", "Last 10: 2 of 30 right", "The 2 before: 6 of 6 right"]

  for button in ["Empty the book", "Empty it"] { tab.click(button) }
  expect tab.is_visible(blank)
  tab.click("Close")
  expect tab.texts(css("main")) == review and tab.has_text(css(".headline"), "piece no. 12")
  tab.reload()
  expect tab.attribute("Sound", "aria-pressed") == "true"
  tab.click("Sample book")
  expect tab.is_visible(blank) and standing(tab).is_empty()
}

test "emptying takes the damaged games too, and reaches a book that's open in another tab" {
  tab = stocked("/", thirty_games() + ["apprentice-0 AAA"])
  other = open_tab("/")
  for button in ["Sample book", "Older"] { other.click(button) }
  expect other.is_visible("The book couldn’t read 1 saved game.")
  for button in ["Sample book", "Empty the book", "Empty it"] { tab.click(button) }
  expect other.is_visible(blank) and other.count(css(".unreadable, .book nav")) == 0
  expect tab.stored_keys(:unsent).is_empty()
}

test "no key reaches the game when an emptied book loses what had the focus" {
  set_time_limit(120s)
  tab = stocked("/?piece=apprentice-42", thirty_games())
  tab.click("Begin")
  wait_for_pause(tab)
  tab.click("Sample book")
  emptier = each(tab, open_tab("/"))
  if emptier != tab {
    tab.focus(each("Older", nth_game(1)))
    emptier.click("Sample book")
  }

  emptier.click("Empty the book")
  tab.press("h")
  emptier.click("Empty it")
  tab.press("h")
  expect not tab.overflows_horizontally(css(".book"))
  tab.press("escape")
  expect tab.texts(css(".pause")) == ["?", "?", "?"]
  answer(tab, "AEC")
  tab.click("Sample book")
  expect games(tab).size == 1
}
