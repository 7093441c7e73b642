import test_tabs { BoundingBox, BrowserTab, becomes_true, css, open_blank_tab, wait }

import ./player { heading, letters, wait_for_pause }

with test_tabs

fn phone(code: Str, width: Int = 390, height: Int = 800) -> BrowserTab {
  tab = open_blank_tab()
  tab.add_touch_screen()
  tab.resize(width, height)
  tab.visit("/?piece={code}")
  tab.set_frame_rate(20)
  tab
}

fn offered(tab: BrowserTab) -> List<Text> { tab.texts(css(".keypad button")) }

// The buttons are large enough, all one size, in the window, and over nothing else.
fn expect_room(tab: BrowserTab, width: Int, height: Int) {
  buttons = tab.bounding_boxes(css(".keypad button"))
  others = tab.bounding_boxes(css(".pillow, .progress, .prompt > *"))
  for i, box in buttons {
    expect box.width >= 44.0 and box.height >= 44.0
    expect (box.width, box.height) == (buttons[0].width, buttons[0].height)
    expect box.x >= 0.0 and box.x + box.width <= F64(width) and box.y + box.height <= F64(height)
    expect not (buttons[..i] + others).any(it => it.overlaps(box))
  }
}

test "on a phone, either way up, a pause offers sixteen letters, and the pillow stays put" {
  set_time_limit(4m)
  (width, height) = each((390, 800), (844, 390))
  tab = phone("virtuoso-42", width, height)
  pillow = tab.bounding_box(css(".pillow"))
  tab.tap("Begin")
  for name in ["I", "A", "P", "H", "C"] {
    expect offered(tab).is_empty()
    wait_for_pause(tab)
    expect offered(tab) == letters and tab.bounding_box(css(".pillow")) == pillow
    expect pillow.y >= 0.0 and tab.count(css(".keypad :focus")) == 0
    expect_room(tab, width, height)
    tab.tap(name)
  }

  outcomes = tab.texts(css(".outcome"))
  expect outcomes[0] == "You chose I, and it was gold."
  expect outcomes.map(it => it[10..11]) == ["I", "A", "P", "H", "C"]
}

test "the letters are offered just where the bobbins are close and there's room" {
  set_time_limit(120s)
  (level, bobbins) = each(("apprentice", 8), ("lacemaker", 12), ("virtuoso", 16))
  tab = phone("{level}-42")
  tab.tap("Begin")
  wait_for_pause(tab)
  for (width, height, is_offered) in [
    (390, 800, true),
    (360, 700, true),
    (320, 700, true),
    (320, 400, false),
    (768, 1024, level == "virtuoso"),
    (667, 300, false),
    (844, 390, true),
    (1280, 400, true),
    (844, 480, false),
    (1280, 1200, false),
  ] {
    tab.resize(width, height)
    wait(200ms)
    expect offered(tab) == letters[..if is_offered { bobbins } else { 0 }]
    if is_offered { expect_room(tab, width, height) }
  }
}

// Runs a stretch up to the very frame in which its pause comes, and gives where "Hold" was.
fn reach_pause(tab: BrowserTab) -> BoundingBox {
  wait(2s)
  hold = tab.bounding_box("Hold")
  expect becomes_true(20s, () => tab.count(css(".choice")) > 0)
  hold
}

// Puts a finger on whatever is at this point of the window.
fn touch(tab: BrowserTab, x: F64, y: F64) {
  page = tab.bounding_box(css("html"))
  tab.finger_down(css("html"), x - page.x, y - page.y)
}

test "taps that are just too late for Hold leave the question open" {
  set_time_limit(4m)
  tab = phone("virtuoso-42", 844, 390)
  tab.tap("Begin")
  for pause, name in ["I", "A", "E", "P", "E"] {
    hold = reach_pause(tab)
    for gap in [120ms, 280ms] {
      wait(gap)
      touch(tab, hold.x + hold.width / 2.0, hold.y + hold.height / 2.0)
      tab.finger_up()
    }

    wait(2s)
    expect heading(tab) == "Which bobbin is gold?"
    expect tab.has_text(css(".prompt"), "Pause {pause + 1} of 5.")
    tab.tap(name)
    if pause < 4 { expect heading(tab) == "Keep your eye on {name}." }
  }

  expect tab.has_text(css(".headline"), "5 of 5 right")
}

test "the letter buttons wait for half a second, but the bobbins and the keys answer at once" {
  set_time_limit(120s)
  tab = phone("apprentice-42", 390, 664)
  tab.tap("Begin")
  _ = reach_pause(tab)
  wait(250ms)
  tab.tap("E")
  expect heading(tab) == "Which bobbin is gold?"
  wait(350ms)
  tab.tap("H")
  expect heading(tab) == "Keep your eye on H."
  _ = reach_pause(tab)
  wait(100ms)
  tab.tap("Bobbin C")
  expect heading(tab) == "Keep your eye on C."
  _ = reach_pause(tab)
  wait(100ms)
  tab.press("e")
  expect tab.has_text(css(".headline"), "3 of 3 right")
}
