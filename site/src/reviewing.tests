import test_tabs { BrowserTab, css, wait }

import ./support/player {
  center_of, code_on_cloth, gold_thread, heading, letters, name_on_cloth, open_page, open_piece,
  place_of, play_through, played, wait_for_pause,
}
import ./support/samples { design_named }
import ./support/watching { Crossing, crossings_in, trace_lace, watch_stretch }

with test_tabs

fn choose_thread(tab: BrowserTab, thread: Int) {
  wait_for_pause(tab)
  tab.click("Bobbin {letters[place_of(tab, thread)]}")
}

fn rows_where_met(rows: [List<Crossing>], a: Int, b: Int) -> List<Int> {
  List
    .filled_by(rows.size, row => row)
    .filter(
      row => rows[row].any(it => (it.over, it.under) == (a, b) or (it.over, it.under) == (b, a))
    )
}

test "the lace has just the crossings that the bobbins made, and the gold is where it began" {
  set_time_limit(4m)
  tab = open_page("/")
  tab.click(each("Apprentice", "Lacemaker", "Virtuoso"))
  named = design_named(code_on_cloth(tab)).piece()
  gold = gold_thread(tab)
  tab.click("Begin")
  var played = List<List<Crossing>>(), pauses = List<Int>()
  for _ in 0..tab.count(css(".pause")) {
    played.append(watch_stretch(tab))
    pauses.push(played.size)
    tab.click("Bobbin A")
  }

  drawn = trace_lace(tab)
  expect played.size > 30 and drawn.map(row => crossings_in(row)) == played
  expect played.map(row => row.map(it => it.left)) == named.pattern.rows.map(row => row.lefts)
  expect gold == named.gold and pauses == named.pauses
  expect tab.has_text(css(".headline"), "· {played.sum(row => row.size)} crossings")
  for row in drawn {
    for thread, stroke in row { expect (stroke.dye == "gold") == (thread == gold) }
  }
}

test "a wrong thread is blamed on a crossing with the gold, or else on none" {
  set_time_limit(120s)
  tab = open_page("/")
  gold = gold_thread(tab)
  wrong = (gold + each(1..8)) % 8
  tab.click("Begin")
  played = watch_stretch(tab)
  outcome =
    "You chose {letters[place_of(tab, wrong)]}, but {letters[place_of(tab, gold)]} was gold."
  for _ in 0..3 { choose_thread(tab, wrong) }

  drawn = trace_lace(tab).map(row => row[wrong])
  titles = tab.texts(css("h3"))
  expect center_of(tab, ".whole-lace [data-pause='1'] .answer") == drawn[played.size - 1].bottom
  expect tab.texts(css(".outcome"))[0] == outcome and tab.has_text(css(".headline"), "0 of 3 right")
  expect titles[1..] == ["Pause 2 Still astray", "Pause 3 Still astray"]

  meetings = rows_where_met(played, gold, wrong)
  if meetings.is_empty() {
    expect titles[0] == "Pause 1 No crossing to blame"
      and tab.count(css(".whole-lace .blamed")) == 0
    return
  }

  row = drawn.find_where(it => it.dye == "strayed") else panic("the wrong thread isn't colored")
  (ring_x, ring_y) = center_of(tab, ".whole-lace .blamed")
  expect meetings.has(row) and titles[0] == "Pause 1 A slip at row {row + 1}"
  expect drawn[row].top.1 < ring_y < drawn[row].bottom.1
  expect ring_x.is_near((drawn[row].top.0 + drawn[row].bottom.0) / 2.0, 3.0)
  expect tab.count(css(".whole-lace .rival")) == meetings.size - 1
  rivals = if meetings.size == 1 { "No other crossing" } else { "of {meetings.size} crossings" }
  expect tab.has_text(css(".why"), rivals)
}

test "someone who keeps to the gold is blamed for nothing, and is offered the next level" {
  tab = open_page("/")
  gold = gold_thread(tab)
  tab.click("Begin")
  for _ in 0..3 { choose_thread(tab, gold) }
  wait(2s)
  expect heading(tab) == "You found the gold at every pause."
  expect tab.has_text(css(".headline"), "3 of 3 right")
  expect tab.count(css(".whole-lace .blamed, .whole-lace [data-dye=strayed]")) == 0
  tab.click("Move up to Lacemaker")
  expect tab.count(css(".bobbin")) == 12
}

test "the same piece can be played again, or a new one" {
  tab = open_page("/")
  name = name_on_cloth(tab)
  tab.click("Begin")
  for _ in 0..3 { choose_thread(tab, 0) }
  wait(2s)
  button = each("Same piece again", "New piece")
  tab.click(button)
  expect (name_on_cloth(tab) == name) == (button == "Same piece again")
  expect tab.texts(css(".pause")) == ["?", "?", "?"] and tab.is_focused("Begin")
}

test "the review's buttons can't be pressed in the moment after the last answer" {
  tab = open_page("/")
  tab.click("Begin")
  for _ in 0..3 { choose_thread(tab, 0) }
  expect tab.attribute(css(".summary .row"), "inert") is not none
  wait(1s)
  expect tab.attribute(css(".summary .row"), "inert") is none
}

fn notices(tab: BrowserTab) -> List<Text> { tab.texts(css(".toast > span")) }

const copied = "Copied. Whoever opens it gets this same piece."

test "the notice from Copy link doesn't hide Begin in the next game" {
  set_time_limit(120s)
  (width, height) = each((844, 390), (1280, 720))
  tab = open_piece("virtuoso-42")
  tab.resize(width, height)
  play_through(tab, "IAEPE")
  tab.click("Copy link")
  wait(1s)
  expect notices(tab) == [copied]
  tab.click("Same piece again")
  begin = tab.bounding_box("Begin")
  expect notices(tab).is_empty() and begin.y >= 0.0 and begin.y + begin.height <= F64(height)
  expect tab.is_focused("Begin")
  tab.tap("Begin")
  expect heading(tab) == "Keep your eye on F."
}

test "a review names the slip, gives the score, and has a key to its marks" {
  tab = played("apprentice-6", "BFC")
  expect heading(tab) == "You likely lost the gold at row 20."
  expect tab.texts(css(".headline p")) == ["2 of 3 right · 104 crossings · piece no. 6"]
  expect tab.texts(css(".legend li"))
    == ["The gold thread", "Where your eye went", "Your answer", "Likeliest slip", "Also fits"]
}

test "only a perfect game offers the next level, and only if there is one" {
  set_time_limit(120s)
  (code, answers, score, offers) = each(
    ("lacemaker-172", "EABC", "4 of 4", "New piece, Move up to Virtuoso"),
    ("lacemaker-172", "EABD", "3 of 4", "New piece"),
    ("virtuoso-42", "IAEPE", "5 of 5", "New piece"),
  )
  tab = played(code, answers)
  expect tab.texts(css(".headline p"))[0].starts_with("{score} right")
  buttons = tab.texts(css(".summary button"))
  expect buttons.join(", ") == "Copy link, Same piece again, {offers}"
  expect tab.texts(css(".summary .primary")) == buttons[buttons.size - 1..]
}
