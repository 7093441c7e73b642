import test_tabs { BrowserTab, css, wait }

import ./support/player {
  bobbin_dye, bobbin_order, bobbin_pose, gold_thread, letters, place_of, played, thread_dyed,
}
import ./support/watching { crossings_in, strokes, swaps, trace_lace }

with test_tabs

// In this piece, C at the first pause is a slip at row 2.
fn game_with_early_slip() -> BrowserTab { played("apprentice-93104", "CEB") }

fn shown(tab: BrowserTab) -> List<Text> { tab.texts(css(".cover text, .caption")) }

test "a replay lingers on the slip, and ends with the pink bobbin at the player's answer" {
  tab = game_with_early_slip()
  tab.click("Watch it again, up to pause 1")
  expect shown(tab) == ["Row 1: cross", "Watch for the slip at row 2."]
  wait(3s)
  expect shown(tab) == ["Row 2: twist", "Here your eye most likely jumped to the neighbor."]
  wait(10s)
  expect shown(tab)[1] == "You chose C, but G was gold."
  expect letters[place_of(tab, gold_thread(tab))] == "G"
  expect letters[place_of(tab, thread_dyed(tab, "strayed"))] == "C"
  tab.click("Play")
  expect shown(tab)[0] == "Row 1: cross"
}

test "the slider stops a replay at any moment, and one that's opened again starts over" {
  tab = game_with_early_slip()
  tab.click("Watch it again, up to pause 2")
  tab.type("Moment", "155")
  wait(5s)
  expect shown(tab)[0].starts_with("Row 16:") and tab.is_visible("Play")
  tab.press("escape")
  tab.click("Watch it again, up to pause 2")
  expect shown(tab)[0].starts_with("Row 11:") and tab.is_visible("Stop")
  expect tab.value("Moment") == "100"
}

test "a replay of the last stretch makes just the lace's crossings, with the same thread gold" {
  set_time_limit(120s)
  tab = game_with_early_slip()
  drawn = trace_lace(tab)
  tab.click("Watch it again, up to pause 3")
  expect tab.attribute("Moment", "min") == "230" and tab.attribute("Moment", "max") == "380"
  for row in 23..38 {
    tab.type("Moment", "{row * 10 + 2}")
    before = bobbin_order(tab)
    tab.type("Moment", "{row * 10 + 7}")
    seen = swaps(before, bobbin_order(tab), thread => bobbin_pose(tab, thread)[3] > 1.0)
    expect seen == crossings_in(drawn[row]) and drawn[row][gold_thread(tab)].dye == "gold"
  }
}

// In this piece, A is wrong. The thread that ends at G then crosses the gold, but never A's.
test "a replay doesn't deny a switch that the gold thread offers" {
  tab = played("apprentice-42", "AGA")
  tab.click("Watch it again, up to pause 2")
  expect shown(tab)[1] == "No single switch leads from your answer at pause 1 to this one."
}

// Names each colored bobbin by the place that its thread has in `order`.
fn colored(tab: BrowserTab, order: [Int]) -> List<Text> {
  List
    .filled_by(order.size, place => "{letters[place]} {bobbin_dye(tab, order[place])}")
    .filter(it => not it.ends_with("plain"))
}

test "the pink passes from the watched bobbin to the chosen one halfway through the slip" {
  tab = played("apprentice-42", "AEC")
  tab.click("Watch it again, up to pause 2")
  tab.type("Moment", "260")
  before = bobbin_order(tab)
  gold = "{letters[place_of(tab, gold_thread(tab))]} gold"
  tab.type("Moment", "264")
  expect colored(tab, before) == [gold, "E strayed"]
  tab.type("Moment", "265")
  expect colored(tab, before) == [gold, "F strayed"]
  tab.type("Moment", "270")
  expect bobbin_order(tab)[4..6] == [before[5], before[4]]
  expect colored(tab, bobbin_order(tab)) == ["C gold", "E strayed"]
  tab.type("Moment", "264")
  expect colored(tab, before) == [gold, "E strayed"]
}

test "no bobbin is pink until the eye has left the gold" {
  tab = played("apprentice-6", "EDF")
  tab.click("Watch it again, up to pause 1")
  before = bobbin_order(tab)
  expect colored(tab, before) == ["C gold"]
  tab.type("Moment", "4")
  expect colored(tab, before) == ["C gold"]
  tab.type("Moment", "5")
  expect colored(tab, before) == ["B strayed", "C gold"]
  tab.click("Play")
  wait(15s)
  expect colored(tab, bobbin_order(tab)) == ["B gold", "E strayed"]
}

test "a replay that's playing has one pink bobbin at every frame, and changes it in mid-slip" {
  set_time_limit(120s)
  tab = played("apprentice-42", "AEC")
  tab.click("Watch it again, up to pause 2")
  watched = thread_dyed(tab, "strayed")
  always(
    () => tab.count(css(".bobbin[data-dye=strayed]")) == 1,
    () => {
      for _ in 0..100 {
        if bobbin_dye(tab, watched) == "plain" { break }
        wait(50ms)
      }

      expect tab.value("Moment") == "265"
      wait(5s)
    },
  )
  expect shown(tab)[1] == "You chose E, but C was gold."
  expect colored(tab, bobbin_order(tab)) == ["C gold", "E strayed"]

  // The lace on the pillow keeps both threads pink in the slip's row.
  expect strokes(tab, ".pillow .threads:nth-child(3)").count(it => it.dye == "strayed") == 2
}

test "a replay opens two rows before its slip, and Play then starts from the top of the stretch" {
  tab = played("apprentice-6", "BFC")
  tab.click("Watch it again, up to pause 2")
  expect shown(tab) == ["Row 18: twist", "Watch for the slip at row 20."]
  wait(3s)
  expect shown(tab)[0] == "Row 20: cross"
  wait(2500ms)
  expect shown(tab) == ["Row 22: cross", "From there, the pink bobbin leads to your answer."]
  wait(2s)
  expect shown(tab)[1] == "You chose F, but G was gold."
  tab.click("Play")
  expect shown(tab)[0] == "Row 12: cross"
}

test "a replay with no slip opens at the top of its stretch, and says which thread to follow" {
  (answers, caption) = each(
    ("BFC", "Here’s the way that the gold went."),
    ("EED", "You’re following the pink bobbin."),
  )
  tab = played("apprentice-6", answers)
  tab.click("Watch it again, up to pause 3")
  expect shown(tab) == ["Row 24: cross", caption]
}
