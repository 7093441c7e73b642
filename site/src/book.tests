import ./design { Number }
import ./level { Level }

const good = `{"serial":7,"design":{"level":"apprentice","number":42},"answers":[0,4,2],"day":"2027-01-08","is_repeat":false}`

fn date(text: Str) -> Date { Date.parse(text) else panic("not a date") }

fn book_of(texts: [Text]) -> Book {
  Book(List.filled_by(texts.size, i => Stored { id: "{i}", text: texts[i] }))
}

// People have games saved in this form, so if this fails, mend the code.
test "a saved game's text reads as its piece, answers and date" {
  design = Design { level: :apprentice, number: 42 }
  expect book_of([good]).entries.map(it => it.kept)
    == [Kept { serial: 7, design, answers: [0, 4, 2], day: date("2027-01-08"), is_repeat: false }]
}

test "any finished game reads back as it was" (design: Design, places: [u8; 5], day: Date) {
  answers = List.filled_by(design.level.pauses, i => Int(places[i]) % design.level.bobbins)
  kept = book_of([good]).next(design, answers, day) else panic("no serial")
  expect book_of([good, json.encode(kept)]).entries[0].kept == kept
}

test "a damaged game is counted and left out, and the rest stay" {
  (part, damage) = each(
    ("42", "0"),
    ("42", "100000"),
    ("apprentice", "weaver"),
    ("apprentice", "virtuoso"),
    ("[0,4,2]", "[0,4]"),
    ("[0,4,2]", "[0,4,2,2]"),
    ("[0,4,2]", "[0,8,2]"),
    ("[0,4,2]", "[0,-1,2]"),
    ("[0,4,2]", "[0,4.5,2]"),
    ("[0,4,2]", "null"),
    ("01-08", "02-30"),
    (`,"is_repeat":false`, ""),
    ("false", "null"),
    (":7,", ":0,"),
    (":7,", ":9223372036854775807,"),
  )
  book = book_of([good.replace(part, damage), good])
  expect book.entries.map(it => it.id) == ["1"] and book.unreadable == 1
}

test "a game that's cut short anywhere is unreadable" {
  for size in 0..good.size { expect book_of([good[..size]]).unreadable == 1 }
}

test "a long run of games matches a plain list, though the clock runs backward" (pieces: u8) {
  set_time_limit(120s)
  var stored = List<Stored>(), book = Book([]), model = List<(Int, Bool)>()
  for game in 0..105 {
    number = Number.of(1 + game % (Int(pieces) + 1)) else panic("no such piece")
    day = date("9999-12-31").plus_days(-game) else panic("too early")
    kept = book.next(Design { level: :apprentice, number }, [0, 0, 0], day) else panic("no serial")
    stored.push(Stored { id: "{game}", text: json.encode(kept) })
    book = Book(stored)

    model.insert(0, (number, model.any(it => it.0 == number)))
    if model.size > 100 { _ = model.pop() }
    expect book.entries.map(it => (Int(it.kept.design.number), it.kept.is_repeat)) == model
  }

  expect book.pushed_out.map(it => it.id) == ["4", "3", "2", "1", "0"]
}

test "the same number at another level is a first try" {
  level = each(Level.apprentice, Level.lacemaker)
  answers = List.filled(level.pauses, 0)
  kept = book_of([good]).next(Design { level, number: 42 }, answers, date("2027-01-08"))
  expect kept?.is_repeat == (level == :apprentice)
}
