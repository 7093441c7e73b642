import test_tabs { BoundingBox, BrowserTab, css, open_tab, role, wait }

import ./support/player { heading, open_page, open_piece, wait_for_pause }

with test_tabs

test "a whole game fits a phone, and can be played by touch" {
  set_time_limit(120s)
  tab = open_piece("{each("apprentice", "virtuoso")}-42")
  tab.resize(375, 700)
  begin = tab.bounding_box("Begin")
  expect begin.y + begin.height <= 700.0 and not tab.overflows_horizontally(css("html"))
  tab.tap("Begin")
  for _ in 0..tab.count(css(".pause")) {
    wait_for_pause(tab)
    tab.tap("Bobbin E")
  }

  wait(3s)
  expect tab.is_visible(css(".whole-lace")) and not tab.overflows_horizontally(css("html"))
  tab.tap("Watch it again, up to pause 1")
  expect not tab.overflows_horizontally(css("dialog"))
}

test "on a small phone, the pillow stays where it is when the game begins" {
  set_time_limit(120s)
  tab = open_piece("apprentice-42", window: (375, 550))
  shown = tab.bounding_box(css(".pillow"))
  tab.press("enter")
  wait(500ms)
  expect tab.bounding_box(css(".pillow")) == shown
}

test "on a phone that's on its side, the gold thread shows along with Begin" {
  set_time_limit(120s)
  tab = open_piece("apprentice-42", window: (640, 290))
  expect tab.bounding_box(css("[data-dye=gold] .winding")).y >= 0.0
}

// The page isn't scrolled, the pillow is where it was, and all of the game is in the window.
fn expect_whole_game(tab: BrowserTab, width: Int, height: Int, pillow: BoundingBox) {
  expect tab.bounding_box(css("html")).y == 0.0 and tab.bounding_box(css(".pillow")) == pillow
  parts = tab.bounding_boxes(css(".pillow, .progress, .prompt h2, .prompt p, .prompt button"))
  for i, box in parts {
    expect 0.0 <= box.x and box.x + box.width <= F64(width)
    expect 0.0 <= box.y and box.y + box.height <= F64(height)
    expect not parts[..i].any(it => it.overlaps(box))
  }
}

// The distance from the first of sixteen bobbins' beads to the last's, on a pillow that has its
// least height of 240 px and room to spare at its sides. The words beside it mustn't squeeze it
// past that.
const least_fan_width = 325.8

fn fan_width(tab: BrowserTab) -> F64 {
  beads = tab.bounding_boxes(css(".bead.large")).map(box => box.x).sorted()
  beads[beads.size - 1] - beads[0]
}

test "in a window of 844 by 390, a whole game is in view without scrolling" {
  set_time_limit(4m)
  tab = open_piece("virtuoso-42", window: (844, 390), has_touch: each(true, false))
  pillow = tab.bounding_box(css(".pillow"))
  drawn = tab.bounding_boxes(css(".winding, .bead.large, .letter"))
  expect drawn.size == 3 * 16 and fan_width(tab) >= least_fan_width
  for box in drawn {
    expect pillow.x <= box.x and box.x + box.width <= pillow.x + pillow.width
    expect pillow.y <= box.y and box.y + box.height <= pillow.y + pillow.height
  }

  expect heading(tab) == "Bobbin F carries the gold thread."
  expect_whole_game(tab, 844, 390, pillow)
  for pause, button in ["Begin", "Bobbin A", "Bobbin P", "Bobbin A", "Bobbin P"] {
    tab.click(button)
    expect_whole_game(tab, 844, 390, pillow)
    wait(2s)
    for holding in ["Hold", "Carry on"] {
      expect_whole_game(tab, 844, 390, pillow)
      tab.click(holding)
    }

    wait_for_pause(tab)
    expect tab.has_text(css(".prompt"), "Pause {pause + 1} of 5.")
    expect_whole_game(tab, 844, 390, pillow)
  }
}

test "on other phones on their sides, Begin is in view too, and the bobbins aren't squeezed" {
  set_time_limit(120s)
  tab = open_piece("virtuoso-42", has_touch: true)
  for (width, height) in [(641, 390), (667, 375), (740, 375), (844, 340), (932, 430), (1024, 456)] {
    tab.resize(width, height)
    expect_whole_game(tab, width, height, tab.bounding_box(css(".pillow")))
    expect fan_width(tab) >= least_fan_width
  }
}

test "in any window, the bobbins stay in view and the pillow keeps still, whatever the prompt says" {
  set_time_limit(120s)
  (width, height) =
    each((320, 480), (360, 560), (540, 400), (568, 300), (667, 300), (1280, 400), (1280, 720))
  tab = open_piece("apprentice-42", window: (width, height))
  shown = tab.bounding_box(css(".pillow"))
  var prompts = Set<Text>()
  for (key, time) in [("enter", 500ms), ("a", 1s), ("escape", 1s), ("escape", 12s), ("a", 500ms)] {
    tab.press(key)
    wait(time)
    prompts.add(heading(tab))
    expect tab.bounding_box(css(".pillow")) == shown
    for box in tab.bounding_boxes(css(".winding, .letter, .prompt > *")) {
      expect 0.0 <= box.y and box.y + box.height <= F64(height)
    }
  }

  expect prompts.size == 5
}

test "in any window, a damaged link's sentence is in view, hides nothing and moves nothing" {
  set_time_limit(120s)
  (width, height) =
    each((320, 480), (375, 700), (540, 400), (640, 290), (844, 390), (1280, 400), (1280, 720))
  tab = open_piece("apprentice-42", window: (width, height))
  usual = [tab.bounding_box(css(".pillow")), tab.bounding_box("Begin")]
  tab.visit("/?piece=virtuoso-42.")
  sentence = tab.bounding_box(role(:alert))
  for box in [
    sentence,
    tab.bounding_box(css("[data-dye=gold] .winding")),
    tab.bounding_box("Begin"),
  ] {
    expect 0.0 <= box.x and box.x + box.width <= F64(width)
    expect 0.0 <= box.y and box.y + box.height <= F64(height)
  }

  expect not tab.bounding_boxes(css(".pillow, .prompt > *")).any(box => box.overlaps(sentence))
  expect [tab.bounding_box(css(".pillow")), tab.bounding_box("Begin")] == usual
  tab.press("enter")
  wait(500ms)
  expect tab.bounding_box(css(".pillow")) == usual[0] and tab.count(css(".pause")) == 3
}

test "random use doesn't break the page" {
  set_time_limit(120s)
  tab = open_tab("/")
  tab.run_random_steps(60)
  expect tab.texts(css("h1")) == ["Follow the Gold Bobbin"]
}

test "on a phone that's touched, the header has two rows" {
  set_time_limit(120s)
  tab = open_page("/", has_touch: true)
  for width in [320, 360, 390, 640] {
    tab.resize(width, 700)
    expect tab.bounding_box(css("header")).height < 120.0
    expect not tab.overflows_horizontally(css("h1")) and not tab.overflows_horizontally(css("html"))
  }
}
