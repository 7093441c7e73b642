import test_tabs { BrowserTab, css, open_blank_tab, wait }

import ./player { answer, letters, wait_for_pause }

with test_tabs

fn phone(code: Str, width: Int = 390, height: Int = 800) -> BrowserTab {
  tab = open_blank_tab()
  tab.add_touch_screen()
  tab.resize(width, height)
  tab.visit("/?piece={code}")
  tab.set_frame_rate(20)
  tab
}

fn offered(tab: BrowserTab) -> List<Text> { tab.texts(css(".keypad button")) }

// The buttons are large enough, all one size, in the window, and over nothing else.
fn expect_room(tab: BrowserTab, width: Int, height: Int) {
  buttons = tab.bounding_boxes(css(".keypad button"))
  others = tab.bounding_boxes(css(".pillow, .progress, .prompt > *"))
  for i, box in buttons {
    expect box.width >= 44.0 and box.height >= 44.0
    expect (box.width, box.height) == (buttons[0].width, buttons[0].height)
    expect box.x >= 0.0 and box.x + box.width <= F64(width) and box.y + box.height <= F64(height)
    expect not (buttons[..i] + others).any(it => it.overlaps(box))
  }
}

test "on a phone, either way up, a pause offers sixteen letters, and the pillow stays put" {
  set_time_limit(4m)
  (width, height) = each((390, 800), (844, 390))
  tab = phone("virtuoso-42", width, height)
  pillow = tab.bounding_box(css(".pillow"))
  tab.tap("Begin")
  for name in ["I", "A", "P", "H", "C"] {
    expect offered(tab).is_empty()
    wait_for_pause(tab)
    expect offered(tab) == letters and tab.bounding_box(css(".pillow")) == pillow
    expect pillow.y >= 0.0 and tab.count(css(".keypad :focus")) == 0
    expect_room(tab, width, height)
    tab.tap(name)
  }

  outcomes = tab.texts(css(".outcome"))
  expect outcomes[0] == "You chose I, and it was gold."
  expect outcomes.map(it => it[10..11]) == ["I", "A", "P", "H", "C"]
}

test "the letters are offered just where the bobbins are close and there's room" {
  set_time_limit(120s)
  (level, bobbins) = each(("apprentice", 8), ("lacemaker", 12), ("virtuoso", 16))
  tab = phone("{level}-42")
  tab.tap("Begin")
  wait_for_pause(tab)
  for (width, height, is_offered) in [
    (390, 800, true),
    (360, 700, true),
    (320, 700, true),
    (320, 400, false),
    (768, 1024, level == "virtuoso"),
    (667, 300, false),
    (844, 390, true),
    (1280, 400, true),
    (844, 480, false),
    (1280, 1200, false),
  ] {
    tab.resize(width, height)
    wait(200ms)
    expect offered(tab) == letters[..if is_offered { bobbins } else { 0 }]
    if is_offered { expect_room(tab, width, height) }
  }
}
