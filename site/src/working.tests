import test_tabs { BrowserTab, css, open_tab, wait }

import ./design { Design }
import ./support/player {
  answer, begun, bobbin_order, bobbin_pose, gold_thread, heading, is_at_pause, letters, letters_in,
  name_on_cloth, numbers_of, open_piece, place_of, wait_for_pause,
}

with test_tabs

test "one bobbin is shown as gold, and all turn plain when the game begins" {
  tab = open_tab("/")
  named = letters[place_of(tab, gold_thread(tab))]
  expect heading(tab) == "Bobbin {named} carries the gold thread."
  expect tab.count(css(".bobbin[data-dye=gold]")) == 1
  tab.click("Begin")
  expect heading(tab) == "Keep your eye on {named}."
  always(() => tab.count(css("[data-dye=gold]")) == 0, () => wait_for_pause(tab))
}

// Holds the bobbins in each way that there is, and carries on. At a pause there's nothing to hold.
fn interrupt(tab: BrowserTab) {
  is_asking = is_at_pause(tab)
  for way in ["button", "key", "leaving", "help"] {
    if way == "button" and not tab.is_visible("Hold") { continue }
    match way {
      "button" => tab.click("Hold")
      "key" => tab.press("escape")
      "leaving" => {
        tab.hide()
        tab.show()
      }
      else => {
        tab.click("How to play")
        tab.click("Got it")
      }
    }

    wait(1s)
    expect (heading(tab) == "The bobbins are held.") != is_asking
    if not is_asking { tab.click("Carry on") }
  }
}

test "no thread is colored from Begin to the last answer, however the game is interrupted" {
  set_time_limit(120s)
  tab = open_piece("{each("apprentice", "virtuoso")}-42")
  colored = css("[data-dye]:not([data-dye=plain])")
  expect tab.count(colored) > 0
  tab.click("Begin")
  always(
    () => tab.count(colored) == 0,
    () => {
      for pause in 0..tab.count(css(".pause")) {
        if pause > 0 { tab.click("Bobbin E") }
        expect heading(tab).starts_with("Keep your eye on")
        interrupt(tab)
        wait(2s)
        expect heading(tab) == "Cross, twist, cross…"
        interrupt(tab)
        wait_for_pause(tab)
        interrupt(tab)
      }
    },
  )
}

// `words` leaves out the piece's name.
data Look { words: Text, elements: Int, poses: List<List<F64>> }

fn look_at(tab: BrowserTab) -> Look {
  words = tab.texts(css("main"))[0].replace(name_on_cloth(tab), "")
  poses = bobbin_order(tab).map(thread => bobbin_pose(tab, thread))
  Look { words, elements: tab.count(css("main *")), poses }
}

test "two pieces that differ only in their gold look alike, and a right answer like a wrong one" {
  set_time_limit(120s)
  pieces = [96, 100].map(number => Design { level: :apprentice, number }.piece())
  expect pieces[0].pattern == pieces[1].pattern and pieces[0].gold != pieces[1].gold

  var games = List<List<Look>>()
  for number in [96, 100] {
    tab = begun("apprentice-{number}")

    // Until the bobbins first move, the prompt still names the gold one.
    wait(2s)
    var seen = List<Look>()
    for letter in letters_in("FAB") {
      tab.click("Hold")
      seen.push(look_at(tab))
      tab.click("Carry on")
      wait_for_pause(tab)
      seen.push(look_at(tab))
      tab.click("Bobbin {letter}")
      if letter == "B" { break }
      seen.push(look_at(tab))
      wait(2s)
      seen.push(look_at(tab))
    }

    expect tab.texts(css(".pause-line.right")) == [if number == 96 { "1" } else { "2" }]
    games.push(seen)
    tab.close()
  }

  expect games[0] == games[1]
}

test "the bobbins wait at a pause, and take one answer" {
  set_time_limit(120s)
  tab = open_tab("/")
  tab.click("Begin")
  wait_for_pause(tab)
  order = bobbin_order(tab)
  wait(1m)
  expect bobbin_order(tab) == order and tab.has_text(css(".prompt"), "Pause 1 of 3.")
  tab.double_click("Bobbin C")
  expect heading(tab) == "Keep your eye on C."
  expect tab.texts(css(".pause")) == ["C", "?", "?"]
}

test "another level starts afresh, but the level that's chosen leaves the game alone" {
  tab = open_tab("/")
  tab.click("Begin")
  answer(tab, "H")
  tab.click("Apprentice")
  expect tab.texts(css(".pause")) == ["H", "?", "?"]
  wait(2s)
  tab.click("Lacemaker")
  wait(5s)
  expect tab.texts(css(".pause")) == ["?", "?", "?", "?"]
  expect bobbin_order(tab) == [0, 1, 2, 3, 4, 5, 6, 7, 8, 9, 10, 11] and tab.is_visible("Begin")
}

test "a game can be played by the keyboard" {
  tab = open_tab("/")
  tab.press("enter")
  tab.press("b")
  wait_for_pause(tab)
  tab.press("i")
  tab.press("h")
  wait_for_pause(tab)
  tab.press_in("Bobbin D", each("enter", "space"))
  expect tab.texts(css(".pause")) == ["H", "D", "?"]
}

test "the bobbins keep still while they're held" {
  tab = open_tab("/")
  tab.click("Begin")
  wait(3s)
  match each("button", "key", "leaving") {
    "button" => tab.click("Hold")
    "key" => tab.press("escape")
    else => {
      tab.hide()
      tab.show()
    }
  }

  order = bobbin_order(tab)
  wait(30s)
  expect bobbin_order(tab) == order and heading(tab) == "The bobbins are held."
  tab.click("Carry on")
  wait_for_pause(tab)
}

test "after a hold, the bobbins wait a moment just where they were" {
  tab = open_tab("/?piece=apprentice-42")
  tab.click("Begin")
  wait(1500ms)
  tab.press("escape")
  held = look_at(tab).poses
  wait(5s)
  tab.press("escape")
  wait(600ms)
  expect look_at(tab).poses == held
  wait(300ms)
  expect look_at(tab).poses != held
}

test "a hold just before the bobbins start leaves time to find the gold one again" {
  tab = open_tab("/?piece=apprentice-42")
  tab.click("Begin")
  wait(1150ms)
  tab.press("escape")
  wait(5s)
  tab.click("Carry on")
  wait(600ms)
  expect heading(tab) == "Keep your eye on E."
}

fn poses_by_thread(tab: BrowserTab) -> List<List<F64>> {
  List.filled_by(tab.count(css(".bobbin")), thread => bobbin_pose(tab, thread))
}

test "whenever they're held, the bobbins wait a moment after Carry on, and then move" {
  set_time_limit(120s)
  tab = begun("apprentice-42")
  if each(false, true) { answer(tab, "A") }
  wait(200ms * each(0..10))
  tab.press("escape")
  held = poses_by_thread(tab)
  tab.click("Carry on")
  wait(650ms)
  expect poses_by_thread(tab) == held
  wait(1s)
  expect poses_by_thread(tab) != held
}

test "a stalled page loses no crossing between two frames" {
  tab = open_tab("/?piece=apprentice-42")
  tab.click("Begin")
  wait(1300ms)
  before = look_at(tab).poses
  tab.set_frame_rate(1)
  wait(2s)
  expect look_at(tab).poses != before and bobbin_order(tab) == [0, 1, 2, 3, 4, 5, 6, 7]
}

test "a hold doesn't outlast its game" {
  tab = open_tab("/")
  tab.click("Begin")
  wait(2s)
  tab.click("Hold")
  tab.click("Virtuoso")
  tab.click("Begin")
  wait(20s)
  expect heading(tab) == "Which bobbin is gold?"
}

test "the bobbin that's painted last is one that's lifted" {
  tab = open_tab("/")
  tab.click("Begin")
  wait(1500ms)
  expect numbers_of(tab, "[data-thread]:nth-last-child(2) .bobbin", "transform")[3] > 1.0
}

test "at the second pause, two bars are full and the third is empty" {
  tab = begun("apprentice-93104")
  answer(tab, "A")
  wait_for_pause(tab)
  bars = [1, 2, 3].map(n => css("progress:nth-of-type({n})"))
  expect bars.map(bar => tab.attribute(bar, "value") else "") == ["10", "13", "0"]
  expect bars.map(bar => tab.attribute(bar, "max") else "") == ["10", "13", "15"]
}
