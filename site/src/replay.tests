import test_tabs { BrowserTab, css, open_tab, wait }

import ./player { answer, bobbin_order, bobbin_pose, gold_thread, letters, place_of, thread_dyed }
import ./watching { crossings_in, swaps, trace_lace }

with test_tabs

// In this piece, C at the first pause is a slip at row 2.
fn reviewed() -> BrowserTab {
  tab = open_tab("/?piece=apprentice-93104")
  tab.set_frame_rate(20)
  tab.click("Begin")
  for letter in ["C", "E", "B"] { answer(tab, letter) }
  wait(1s)
  tab
}

fn shown(tab: BrowserTab) -> List<Text> { tab.texts(css(".cover text, .caption")) }

test "a replay lingers on the slip, and ends with the pink bobbin at the player's answer" {
  tab = reviewed()
  tab.click("Watch it again, up to pause 1")
  expect shown(tab) == ["Row 1: cross", "Watch for the slip at row 2."]
  wait(3s)
  expect shown(tab) == ["Row 2: twist", "Here your eye most likely jumped to the neighbor."]
  wait(10s)
  expect shown(tab)[1] == "You chose C, but G was gold."
  expect letters[place_of(tab, gold_thread(tab))] == "G"
  expect letters[place_of(tab, thread_dyed(tab, "strayed"))] == "C"
  tab.click("Play")
  expect shown(tab)[0] == "Row 1: cross"
}

test "the slider stops a replay at any moment, and one that's opened again starts over" {
  tab = reviewed()
  tab.click("Watch it again, up to pause 2")
  tab.type("Moment", "155")
  wait(5s)
  expect shown(tab)[0].starts_with("Row 16:") and tab.is_visible("Play")
  tab.press("escape")
  tab.click("Watch it again, up to pause 2")
  expect shown(tab)[0].starts_with("Row 11:") and tab.is_visible("Stop")
  expect tab.value("Moment") == "100"
}

test "a replay of the last stretch makes just the lace's crossings, with the same thread gold" {
  set_time_limit(120s)
  tab = reviewed()
  drawn = trace_lace(tab)
  tab.click("Watch it again, up to pause 3")
  expect tab.attribute("Moment", "min") == "230" and tab.attribute("Moment", "max") == "380"
  for row in 23..38 {
    tab.type("Moment", "{row * 10 + 2}")
    before = bobbin_order(tab)
    tab.type("Moment", "{row * 10 + 7}")
    seen = swaps(before, bobbin_order(tab), thread => bobbin_pose(tab, thread)[3] > 1.0)
    expect seen == crossings_in(drawn[row]) and drawn[row][gold_thread(tab)].dye == "gold"
  }
}

// In this piece, A is wrong. The thread that ends at G then crosses the gold, but never A's.
test "a replay doesn't deny a switch that the gold thread offers" {
  tab = open_tab("/?piece=apprentice-42")
  tab.set_frame_rate(20)
  tab.click("Begin")
  for letter in ["A", "G", "A"] { answer(tab, letter) }
  wait(1s)
  tab.click("Watch it again, up to pause 2")
  expect shown(tab)[1] == "No single switch leads from your answer at pause 1 to this one."
}
