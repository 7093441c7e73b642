import test_tabs { BrowserTab, css, role, wait }

import ./support/player { answer, begun, heading, play_through, played, wait_for_pause }
import ./support/stocking { four_games, nth_game, stocked }
import ./support/watching { Stroke, strokes }

with test_tabs

// Which of the open book's games have a picture. Each of the others has to be shut, and say why.
fn pictured(tab: BrowserTab) -> List<Bool> {
  List.filled_by(tab.count(css(".swatch")), i => {
    swatch = ".swatches li:nth-child({i + 1}) .swatch"
    has_picture = tab.count(css("{swatch} .threads")) > 0
    expect tab.has_text(css(swatch), "it would give the gold away") != has_picture
    expect tab.is_enabled(css(swatch)) == has_picture
    has_picture
  })
}

fn peek(tab: BrowserTab) -> List<Bool> {
  tab.click("Sample book")
  seen = pictured(tab)
  tab.press("escape")
  if tab.is_visible("Carry on") { tab.click("Carry on") }
  seen
}

test "the piece that's being played is covered from Begin until the last answer" {
  set_time_limit(120s)
  tab = stocked("/?piece=apprentice-42", four_games)
  expect peek(tab) == [true, true, true, true]
  tab.click("Begin")
  for _ in 0..3 {
    // The bobbins are waiting, then moving, and then at a pause.
    for time in [0s, 3s, 15s] {
      wait(time)
      expect peek(tab) == [true, true, false, false]
    }

    answer(tab, "A")
  }

  expect peek(tab) == [true, true, true, true, true]
}

test "another number that has the very same crossings is covered too" {
  tab = stocked("/?piece=apprentice-100", ["apprentice-96 AAA", "apprentice-97 AAA"])
  tab.click("Begin")
  expect peek(tab) == [true, false]
}

test "a game of this piece that another tab finishes comes into the open book covered" {
  tab = begun("apprentice-6")
  tab.click("Sample book")
  always(() => tab.count(css("[data-dye=gold]")) == 0, () => { _ = played("apprentice-6", "EDF") })
  expect pictured(tab) == [false]
}

test "choosing another game gives up this one, and the whole page then means that piece" {
  tab = stocked("/?piece=apprentice-42", four_games)
  tab.click("Begin")
  if each(true, false) { wait_for_pause(tab) } else { wait(3s) }
  tab.click("Sample book")
  tab.click(nth_game(1))
  wait(1s)
  expect tab.texts(css(".headline p")) == ["1 of 5 right · 472 crossings · piece no. 42"]
  expect tab.texts(css(".segmented [aria-pressed=true]")) == ["Virtuoso"]
  expect tab.address() == "/?piece=virtuoso-42"
  tab.click("Copy link")
  expect (tab.copied() else "").ends_with("/?piece=virtuoso-42")
  expect peek(tab) == [true, true, true, true]

  button = each("Same piece again", "New piece")
  tab.click(button)
  expect tab.is_visible("Virtuoso’s piece no. 42") == (button == "Same piece again")
  tab.click("Begin")
  wait_for_pause(tab)
  expect tab.count(css(".choice")) == 16
}

// The review's words and lace, and what its last replay opens with.
fn whole_review(tab: BrowserTab) -> (List<Text>, List<Stroke>) {
  tab.click("Watch it again, up to pause {tab.count(css(".finding"))}")
  tab.click("Stop")
  seen = (
    tab.texts(css("main")),
    strokes(tab, ".whole-lace") + strokes(tab, ".pillow .threads:nth-child(2)"),
  )
  tab.click("Close")
  seen
}

fn without_pink(lace: [Stroke]) -> List<Stroke> {
  lace.map(it => Stroke { ..it, dye: it.dye.replace("strayed", "plain") }).sorted_by(it => it.top)
}

test "a kept game reopens as it was, and its picture and score agree with its review" {
  set_time_limit(120s)
  (code, answers) =
    each(("apprentice-6", "EGF"), ("lacemaker-42", "ALFC"), ("virtuoso-42", "BGEGC"))
  tab = played(code, answers)
  (first, lace) = (whole_review(tab), strokes(tab, ".whole-lace"))
  score = tab.texts(css(".headline p"))[0].cut_text(" · ").0

  tab.visit("/?piece=virtuoso-42.")
  tab.click("Sample book")
  expect strokes(tab, ".swatch").sorted_by(it => it.top) == without_pink(lace)
  expect tab.texts(css(".score")) == [score]
  tab.click(nth_game(1))
  wait(1s)
  expect whole_review(tab) == first and peek(tab) == [true]
  tab.click("Same piece again")
  expect tab.count(role(:alert)) == 0
}

test "a review that takes another's place starts at its top, with the focus and no old warning" {
  set_time_limit(120s)
  tab = stocked("/?piece=apprentice-42", four_games)
  tab.resize(390, 800)
  tab.set_storage_full(true)
  play_through(tab, "AAA")
  expect tab.has_text(role(:alert), "wasn’t saved")
  for (nth, score) in [(3, "2 of 3 right"), (4, "0 of 3 right")] {
    wait(3s)
    tab.click("Zoom in")
    tab.click("Sample book")
    tab.press_in(nth_game(nth), "enter")
    expect tab.has_text(css(".headline"), score) and tab.is_focused(css(".headline"))
    expect tab.count(role(:alert)) == 0 and tab.bounding_box(css("h1")).y >= 0.0
    expect tab.bounding_box(css(".whole-lace")).width <= 390.0
  }

  expect heading(tab) == "You lost the gold before pause 1."
  expect tab.texts(css("h3"))[1..] == ["Pause 2 A slip at row 27", "Pause 3 A slip at row 28"]
}
