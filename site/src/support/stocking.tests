// Puts games in a browser's storage, as earlier visits would have. It uses none of the page's code.
import test_tabs { BrowserTab, css }

import ./player { open_page }

// `game` is a piece and its answers, as in "apprentice-42 AEC" or "apprentice-42 HCC repeat".
pub fn saved_text(serial: Int, game: Str) -> Text {
  words = game.replace("-", " ").split(' ').list()
  answers = words[2].bytes.map(letter => "{letter - 'A'}").join(",")
  design = "\{\"level\":\"{words[0]}\",\"number\":{words[1]}}"
  "\{\"serial\":{serial},\"design\":{design},\"answers\":[{answers}],"
    + "\"day\":\"2027-03-01\",\"is_repeat\":{words.size > 3}}"
}

// A tab at this address, in a browser that has saved these games, from the oldest on.
pub fn stocked(address: Str, games: [Text]) -> BrowserTab {
  tab = open_page(address)
  for i, game in games { tab.store(:unsent, "book/{i + 1}", saved_text(i + 1, game)) }
  tab.reload()
  tab
}

// Two games of apprentice-42, and then the first 98 of the Virtuoso's pieces.
pub fn hundred_games() -> List<Text> {
  var games: List<Text> = ["apprentice-42 AEC", "apprentice-42 HCC repeat"]
  for number in 1..=98 { games.push("virtuoso-{number} BGEGC") }
  games
}

pub const four_games: List<Text> = [
  "apprentice-42 AEC",
  "apprentice-42 HCC repeat",
  "apprentice-6 EDF",
  "virtuoso-42 BGEGC",
]

// The game that's this far down the book's open page, from 1.
pub fn nth_game(nth: Int) -> Text { css(".swatches li:nth-child({nth}) .swatch") }

// The open book's figures, with the names of their levels.
pub fn standing(tab: BrowserTab) -> List<Text> {
  tab.texts(css(".standing dt, .standing dd, .standing p"))
}
