import random
import test_tabs { BrowserTab, css, wait }

import ./support/player {
  heading, letters, letters_in, open_piece, wait_for_pause, wait_for_start_of_pause,
}

with test_tabs

fn offered(tab: BrowserTab) -> List<Text> { tab.texts(css(".keypad button")) }

// The letters in the review's cards, each of which begins "You chose ".
fn answers_in_review(tab: BrowserTab) -> Text {
  tab.texts(css(".outcome")).map(it => it[10..11]).join("")
}

// The buttons are large enough, all one size, in the window, and over nothing else.
fn expect_room(tab: BrowserTab, width: Int, height: Int) {
  buttons = tab.bounding_boxes(css(".keypad button"))
  others = tab.bounding_boxes(css(".pillow, .progress, .prompt > *"))
  for i, box in buttons {
    expect box.width >= 44.0 and box.height >= 44.0
    expect (box.width, box.height) == (buttons[0].width, buttons[0].height)
    expect box.x >= 0.0 and box.x + box.width <= F64(width) and box.y + box.height <= F64(height)
    expect not (buttons[..i] + others).any(it => it.overlaps(box))
  }
}

test "on a phone, either way up, a pause offers sixteen letters, and the pillow stays put" {
  set_time_limit(4m)
  (width, height) = each((390, 800), (844, 390))
  tab = open_piece("virtuoso-42", window: (width, height), has_touch: true)
  pillow = tab.bounding_box(css(".pillow"))
  tab.tap("Begin")
  for name in letters_in("IAPHC") {
    expect offered(tab).is_empty()
    wait_for_pause(tab)
    expect offered(tab) == letters and tab.bounding_box(css(".pillow")) == pillow
    expect pillow.y >= 0.0 and tab.count(css(".keypad :focus")) == 0
    expect_room(tab, width, height)
    wait(500ms)
    tab.tap(name)
  }

  expect tab.texts(css(".outcome"))[0] == "You chose I, and it was gold."
  expect answers_in_review(tab) == "IAPHC"
}

test "the letters are offered just where the bobbins are close and there's room" {
  set_time_limit(120s)
  (level, bobbins) = each(("apprentice", 8), ("lacemaker", 12), ("virtuoso", 16))
  tab = open_piece("{level}-42", window: (390, 800), has_touch: true)
  tab.tap("Begin")
  wait_for_pause(tab)
  for (width, height, is_offered) in [
    (390, 800, true),
    (360, 700, true),
    (320, 700, true),
    (320, 400, false),
    (768, 1024, level == "virtuoso"),
    (667, 300, false),
    (844, 390, true),
    (1280, 400, true),
    (844, 480, false),
    (1280, 1200, false),
  ] {
    tab.resize(width, height)
    wait(200ms)
    expect offered(tab) == letters[..if is_offered { bobbins } else { 0 }]
    if is_offered { expect_room(tab, width, height) }
  }
}

test "taps that are just too late for Hold leave the question open" {
  set_time_limit(4m)
  tab = open_piece("virtuoso-42", window: (844, 390), has_touch: true)
  tab.tap("Begin")
  for pause, name in letters_in("IAEPE") {
    wait(2s)
    hold = tab.bounding_box("Hold")
    wait_for_start_of_pause(tab)
    for gap in [120ms, 280ms] {
      wait(gap)
      tab.finger_down(css("html"), hold.x + hold.width / 2.0, hold.y + hold.height / 2.0)
      tab.finger_up()
    }

    wait(2s)
    expect heading(tab) == "Which bobbin is gold?"
    expect tab.has_text(css(".prompt"), "Pause {pause + 1} of 5.")
    tab.tap(name)
    if pause < 4 { expect heading(tab) == "Keep your eye on {name}." }
  }

  expect tab.has_text(css(".headline"), "5 of 5 right")
}

test "the letter buttons wait for half a second, but the bobbins and the keys answer at once" {
  set_time_limit(120s)
  tab = open_piece("apprentice-42", window: (390, 664), has_touch: true)
  tab.tap("Begin")
  wait_for_start_of_pause(tab)
  wait(250ms)
  tab.tap("E")
  expect heading(tab) == "Which bobbin is gold?"
  wait(350ms)
  tab.tap("H")
  expect heading(tab) == "Keep your eye on H."
  wait_for_start_of_pause(tab)
  wait(100ms)
  tab.tap("Bobbin C")
  expect heading(tab) == "Keep your eye on C."
  wait_for_start_of_pause(tab)
  wait(100ms)
  tab.press("e")
  expect tab.has_text(css(".headline"), "3 of 3 right")
}

// A press on the place of "Hold". It lands this long into a pause, or before it if that's none.
// `across` and `down` are shares of that place's width and height.
data LatePress { lands: Duration?, stays: Duration, across: F64 = 0.5, down: F64 = 0.5 }

// Runs a stretch, makes the press as it ends, and then answers B.
fn expect_no_answer(tab: BrowserTab, press: LatePress, is_mouse: Bool) {
  wait(2s)
  (hold, page) = (tab.bounding_box("Hold"), tab.bounding_box(css("html")))
  x = hold.x - page.x + 4.0 + (hold.width - 8.0) * press.across
  y = hold.y - page.y + 4.0 + (hold.height - 8.0) * press.down
  if press.lands is some(delay) {
    wait_for_start_of_pause(tab)
    wait(delay)
  }

  if is_mouse {
    tab.point_at(css("html"), x, y)
    tab.pointer_down()
  } else {
    tab.finger_down(css("html"), x, y)
  }

  if press.lands is none { wait_for_start_of_pause(tab) }
  wait(press.stays)
  if is_mouse { tab.pointer_up() } else { tab.finger_up() }

  // Space would press a button that had been left with the focus.
  wait(600ms)
  tab.press("space")
  expect heading(tab) == "Which bobbin is gold?" and tab.bounding_box(css(".keypad")).overlaps(hold)
  tab.tap("B")
}

// Each press takes a stretch in Chromium, so they're drawn for the pauses of a few games.
test "no press that's meant for Hold gives an answer, and the next tap does" {
  set_time_limit(4m)
  (level, width, height) = each(
    ("virtuoso", 844, 390),
    ("apprentice", 390, 664),
    ("lacemaker", 375, 667),
    ("virtuoso", 1280, 400),
  )
  var dice = random.new(u64(width))
  tab = open_piece("{level}-42", window: (width, height), has_touch: true)
  tab.tap("Begin")
  pauses = tab.count(css(".pause"))
  for _ in 0..pauses {
    (lands, stays) = (1ms * dice.below(500), 1ms * dice.below(600))
    press = LatePress { lands, stays, across: dice.float(), down: dice.float() }
    expect_no_answer(tab, press, dice.below(3) == 0)
  }

  expect answers_in_review(tab) == "B".repeat(pauses)
}

test "a press that begins too soon gives no answer, however late it ends" {
  set_time_limit(4m)
  is_mouse = each(false, true)
  tab = open_piece("virtuoso-42", window: (844, 390), has_touch: true)
  tab.tap("Begin")
  for press in [
    LatePress { lands: none, stays: 600ms },
    LatePress { lands: 0ms, stays: 0ms },
    LatePress { lands: 0ms, stays: 600ms },
    LatePress { lands: 490ms, stays: 0ms },
    LatePress { lands: 490ms, stays: 100ms },
  ] {
    expect_no_answer(tab, press, is_mouse)
  }

  expect answers_in_review(tab) == "BBBBB"
}

test "Enter on a letter button waits for half a second too" {
  set_time_limit(120s)
  tab = open_piece("apprentice-42", window: (390, 800), has_touch: true)
  tab.tap("Begin")
  wait_for_start_of_pause(tab)
  wait(490ms)
  tab.press_in("E", "enter")
  wait(20ms)
  tab.press_in("H", "enter")
  expect tab.texts(css(".pause")) == ["H", "?", "?"]
}
