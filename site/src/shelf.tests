import test_tabs { BrowserTab, css, role, wait }

import ./support/player {
  answer, begun, heading, name_on_cloth, open_piece, play_through, wait_for_pause,
}
import ./support/stocking { hundred_games, saved_text, stocked }

with test_tabs

fn saved(tab: BrowserTab) -> List<Text> {
  tab.stored_keys(:unsent).filter_map(id => tab.stored(:unsent, id)).sorted()
}

test "a game is saved once, at its last answer" {
  tab = stocked("/?piece=apprentice-42", [])
  tab.click("Begin")
  answer(tab, "AE")
  wait_for_pause(tab)
  expect saved(tab).is_empty()
  for _ in 0..2 {
    tab.press("c")
    expect saved(tab) == [saved_text(1, "apprentice-42 AEC")]
  }

  expect tab.count(role(:alert)) == 0
  tab.reload()
  expect saved(tab) == [saved_text(1, "apprentice-42 AEC")]
}

test "a game that's given up isn't saved" {
  tab = begun("apprentice-42")
  answer(tab, "AE")
  wait_for_pause(tab)
  if each(true, false) { tab.reload() } else { tab.click("Lacemaker") }
  expect saved(tab).is_empty()
}

test "two tabs that finish in the same instant both keep their games" {
  tabs = [begun("apprentice-6"), begun("apprentice-6")]
  answer(tabs[0], "ED")
  answer(tabs[1], "BG")
  for tab in tabs { wait_for_pause(tab) }
  for tab in tabs { tab.press("c") }
  expect saved(tabs[0])
    == [saved_text(1, "apprentice-6 EDC"), saved_text(2, "apprentice-6 BGC repeat")]
}

test "a game follows one that its tab never heard of" {
  tab = open_piece("apprentice-6")
  unheard = saved_text(1, "apprentice-6 EDF")
  tab.store(:unsent, "book/unheard", unheard, is_heard: false)
  play_through(tab, "BGC")
  expect saved(tab) == [unheard, saved_text(2, "apprentice-6 BGC repeat")]
}

test "a full book loses its oldest game to a new one, and a damaged one takes no place" {
  tab = stocked("/?piece=apprentice-6", hundred_games() + ["apprentice-0 AAA"])
  before = saved(tab)
  play_through(tab, "EDF")
  after = saved(tab)
  expect before.filter(it => not after.has(it)) == [saved_text(1, "apprentice-42 AEC")]
  expect after.filter(it => not before.has(it)) == [saved_text(101, "apprentice-6 EDF")]
}

test "a game that can't be saved has its review, says so, and pushes nothing out" {
  tab = stocked("/?piece=apprentice-42", hundred_games())
  before = saved(tab)
  tab.set_storage_full(true)
  play_through(tab, "AEC")
  expect heading(tab) == "You lost the gold before pause 1." and tab.count(css(".finding")) == 3
  wait(1m)
  expect tab.has_text(role(:alert), "This game wasn’t saved") and saved(tab) == before

  tab.set_storage_full(false)
  tab.click("Same piece again")
  play_through(tab, "HCC")
  expect tab.count(role(:alert)) == 0
  expect saved(tab).filter(it => not before.has(it))
    == [saved_text(101, "apprentice-42 HCC repeat")]
}

test "the newest game sets the level only when the address has no piece" {
  (address, name, apologies) = each(
    ("/", "Virtuoso’s piece", 0),
    ("/?from=mail", "Virtuoso’s piece", 0),
    ("/?piece=lacemaker-7", "Lacemaker’s piece no. 7", 0),
    ("/?piece=virtuoso-42.", "Apprentice’s piece", 1),
    ("/?piece=", "Apprentice’s piece", 1),
  )
  tab = stocked(address, ["lacemaker-1 AAAA", "virtuoso-42 BGEGC", "lacemaker-0 AAAA"])
  shown = name_on_cloth(tab)
  expect shown.starts_with(name) and shown != "Virtuoso’s piece no. 42"
  expect tab.count(role(:alert)) == apologies and tab.is_visible("Begin")
}
