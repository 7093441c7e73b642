import test_tabs { BrowserTab, css, open_blank_tab, open_tab, role, wait }

import ./player { heading, wait_for_pause }

with test_tabs

test "a whole game fits a phone, and can be played by touch" {
  set_time_limit(120s)
  tab = open_tab("/?piece={each("apprentice", "virtuoso")}-42")
  tab.resize(375, 700)
  tab.set_frame_rate(20)
  begin = tab.bounding_box("Begin")
  expect begin.y + begin.height <= 700.0 and not tab.overflows_horizontally(css("html"))
  tab.tap("Begin")
  for _ in 0..tab.count(css(".pause")) {
    wait_for_pause(tab)
    tab.tap("Bobbin E")
  }

  wait(3s)
  expect tab.is_visible(css(".whole-lace")) and not tab.overflows_horizontally(css("html"))
  tab.tap("Watch it again, up to pause 1")
  expect not tab.overflows_horizontally(css("dialog"))
}

// If the window is short, the page opens scrolled down to Begin.
fn open_window(width: Int, height: Int) -> BrowserTab {
  tab = open_blank_tab()
  tab.resize(width, height)
  tab.visit("/?piece=apprentice-42")
  tab
}

test "on a small phone, the pillow stays where it is when the game begins" {
  set_time_limit(120s)
  tab = open_window(375, 550)
  shown = tab.bounding_box(css(".pillow"))
  tab.press("enter")
  wait(500ms)
  expect tab.bounding_box(css(".pillow")) == shown
}

test "on a phone that's on its side, the gold thread shows along with Begin" {
  set_time_limit(120s)
  expect open_window(640, 290).bounding_box(css("[data-dye=gold] .winding")).y >= 0.0
}

test "in any window, the bobbins stay in view and the pillow keeps still, whatever the prompt says" {
  set_time_limit(120s)
  (width, height) =
    each((320, 480), (360, 560), (540, 400), (568, 300), (667, 300), (1280, 400), (1280, 720))
  tab = open_window(width, height)
  tab.set_frame_rate(20)
  shown = tab.bounding_box(css(".pillow"))
  var prompts = Set<Text>()
  for (key, time) in [("enter", 500ms), ("a", 1s), ("escape", 1s), ("escape", 12s), ("a", 500ms)] {
    tab.press(key)
    wait(time)
    prompts.add(heading(tab))
    expect tab.bounding_box(css(".pillow")) == shown
    for box in tab.bounding_boxes(css(".winding, .letter, .prompt > *")) {
      expect 0.0 <= box.y and box.y + box.height <= F64(height)
    }
  }

  expect prompts.size == 5
}

test "in any window, a damaged link's sentence is in view, hides nothing and moves nothing" {
  set_time_limit(120s)
  (width, height) = each((320, 480), (375, 700), (540, 400), (640, 290), (1280, 400), (1280, 720))
  tab = open_window(width, height)
  usual = [tab.bounding_box(css(".pillow")), tab.bounding_box("Begin")]
  tab.visit("/?piece=virtuoso-42.")
  sentence = tab.bounding_box(role(:alert))
  for box in [
    sentence,
    tab.bounding_box(css("[data-dye=gold] .winding")),
    tab.bounding_box("Begin"),
  ] {
    expect 0.0 <= box.x and box.x + box.width <= F64(width)
    expect 0.0 <= box.y and box.y + box.height <= F64(height)
  }

  expect not tab.bounding_boxes(css(".pillow, .prompt > *")).any(box => box.overlaps(sentence))
  expect [tab.bounding_box(css(".pillow")), tab.bounding_box("Begin")] == usual
  tab.press("enter")
  wait(500ms)
  expect tab.bounding_box(css(".pillow")) == usual[0] and tab.count(css(".pause")) == 3
}

test "random use doesn't break the page" {
  set_time_limit(120s)
  tab = open_tab("/")
  tab.run_random_steps(60)
  expect tab.texts(css("h1")) == ["Follow the Gold Bobbin"]
}

test "on a phone that's touched, the header has two rows" {
  set_time_limit(120s)
  tab = open_blank_tab()
  tab.add_touch_screen()
  tab.visit("/")
  for width in [320, 360, 390, 640] {
    tab.resize(width, 700)
    expect tab.bounding_box(css("header")).height < 120.0
    expect not tab.overflows_horizontally(css("h1")) and not tab.overflows_horizontally(css("html"))
  }
}
