import test_tabs { BrowserTab, css }

import ./support/stocking { four_games, nth_game, standing, stocked }

with test_tabs

fn opened(games: [Text]) -> BrowserTab {
  tab = stocked("/", games)
  tab.click("Sample book")
  tab
}

test "each level totals its first tries, and a level with none is left out" {
  expect standing(opened(four_games)) == [
    "Apprentice",
    "Last 2: 0 of 6 right",
    "Virtuoso",
    "Last 1: 1 of 5 right",
    "Clear slips: 3 going under, 1 going over",
  ]
}

test "a book with no first tries has no figures" {
  games: List<Text> = List.filled(each(0, 1), "apprentice-42 AEC repeat")
  expect opened(games).count(css(".standing")) == 0
}

test "ten perfect games have no line for earlier ones, or for slips" {
  expect standing(opened(List.filled(10, "apprentice-1 CCC")))
    == ["Apprentice", "Last 10: 30 of 30 right"]
}

test "the tens skip repeats and other levels, and end at the twentieth first try" {
  set_time_limit(120s)
  var games = List<Text>()
  for age in reverse 1..=21 {
    games.push(if age is 10 | 11 | 20 | 21 { "apprentice-1 CCC" } else { "apprentice-42 AEC" })
    games.push(if age % 2 == 0 { "apprentice-1 CCC repeat" } else { "virtuoso-42 BGEGC" })
  }

  expect standing(opened(games))[..6] == [
    "Apprentice", "Last 10: 3 of 30 right", "The 10 before: 6 of 30 right",
    "Virtuoso", "Last 10: 10 of 50 right", "The 1 before: 1 of 5 right",
  ]
}

test "the figures are what the reviews' own cards add up to" {
  set_time_limit(120s)
  tab = opened(List.filled_by(10, i => "lacemaker-{i + 1} FHEG"))
  shown = standing(tab)
  var cards = List<Text>()
  for nth in 1..=10 {
    tab.click(nth_game(nth))
    cards.append(tab.texts(css(".finding")))
    tab.click("Sample book")
  }

  clear = cards.filter(it => it.contains("No other crossing fits."))
  under = clear.count(it => it.contains("went under"))
  over = clear.count(it => it.contains("went over"))
  expect under > 0 and over > 0 and cards.any(it => it.contains("the likeliest of"))
  expect shown == [
    "Lacemaker",
    "Last 10: {cards.count(it => it.contains("and it was gold"))} of 40 right",
    "Clear slips: {under} going under, {over} going over",
  ]
}
