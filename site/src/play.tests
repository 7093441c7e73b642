// Which pieces the page gives the player.
import test_tabs { BrowserTab, css, open_tab, role, wait }

import ./lively { looks_lively }
import ./support/player { code_on_cloth, heading, letters, open_piece, play_through, played }
import ./support/samples { design_named }
import ./support/stocking { nth_game, stocked }

with test_tabs

// The piece that's waiting for Begin. Its cloth and its gold bobbin have to agree on which it is.
fn waiting_design(tab: BrowserTab) -> Design {
  shown = design_named(code_on_cloth(tab))
  expect heading(tab) == "Bobbin {letters[shown.piece().gold]} carries the gold thread."
  shown
}

fn open_newest_game(tab: BrowserTab) {
  tab.click("Sample book")
  tab.click(nth_game(1))
  wait(1s)
}

test "200 new pieces of a level are all lively, nearly all differ, and start on every inner letter" {
  set_time_limit(4m)
  (level, kept, starts) = each(
    (Level.apprentice, "apprentice-6 EDF", "CDEF"),
    (Level.lacemaker, "lacemaker-42 AAAA", "CDEFGHIJ"),
    (Level.virtuoso, "virtuoso-31339 AAAAA", "CDEFGHIJKLMN"),
  )
  tab = stocked("/", [kept])
  var given = List<Design>()
  for turn in 0..200 {
    match turn % 10 {
      0 => {
        open_newest_game(tab)
        tab.click("New piece")
      }
      1 => tab.visit("/")
      else => {
        tab.click(if level == :apprentice { "Lacemaker" } else { "Apprentice" })
        tab.click(level.title)
      }
    }

    given.push(waiting_design(tab))
    expect tab.count(role(:alert)) == 0
  }

  expect given.all(it => it.level == level and looks_lively(it))
  expect Set.of(given.map(it => it.number)).size >= 190
  expect Set.of(given.map(it => letters[it.piece().gold])).keys().sorted().join("") == starts
}

test "moving up gives a lively piece" {
  set_time_limit(120s)
  tab = played("apprentice-6", "BGC")
  for _ in 0..30 {
    tab.click("Move up to Lacemaker")
    expect waiting_design(tab).level == :lacemaker and looks_lively(waiting_design(tab))
    open_newest_game(tab)
  }
}

test "a damaged link gives a lively piece, along with its sentence" {
  set_time_limit(120s)
  tab = open_tab("/")
  for _ in 0..40 {
    tab.visit("/?piece=virtuoso-42.")
    expect waiting_design(tab).level == :apprentice and looks_lively(waiting_design(tab))
    expect tab.texts(role(:alert)) == ["That link doesn’t name a piece, so here’s a new one."]
  }
}

test "pieces that are only just lively open by their links, and can be played perfectly" {
  set_time_limit(120s)
  (code, gold, answers, rows) = each(
    ("apprentice-331", "F", "HFD", "11 27 44"),
    ("lacemaker-172", "G", "EABC", "12 25 42 63"),
    ("apprentice-1", "C", "CCC", "12 26 44"),
  )
  tab = open_piece(code)
  expect code_of(waiting_design(tab)) == code and heading(tab).starts_with("Bobbin {gold} ")
  expect waiting_design(tab).piece().pauses.map(row => "{row}").join(" ") == rows
  play_through(tab, answers)
  expect tab.texts(css(".headline p"))[0].starts_with("{answers.size} of {answers.size} right")
}

test "a dull piece opens by its link, and from the book with its verdicts" {
  tab = stocked("/?piece=virtuoso-31339", ["virtuoso-31339 JIIIA"])
  expect code_of(waiting_design(tab)) == "virtuoso-31339" and tab.count(role(:alert)) == 0
  open_newest_game(tab)
  expect tab.texts(css(".headline p, .outcome")) == [
    "3 of 5 right · 426 crossings · piece no. 31339",
    "You chose J, and it was gold.",
    "You chose I, but J was gold.",
    "You chose I, and it was gold.",
    "You chose I, and it was gold.",
    "You chose A, but J was gold.",
  ]
  tab.click("Same piece again")
  expect code_of(waiting_design(tab)) == "virtuoso-31339"
}
