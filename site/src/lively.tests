import ./design { Design }
import ./pattern { Pattern, turn_at }
import ./support/player { letters }
import ./support/samples { design_named }

// The letters that the gold visits in each stretch, in the alphabet's order.
fn letters_visited(piece: Piece) -> List<Text> {
  var stretches = List<Text>(), place = piece.gold, seen = Set<Text>()
  for row, worked in piece.pattern.rows {
    seen.add(letters[place])
    if worked.lefts.has(place) { place += 1 } else if worked.lefts.has(place - 1) { place -= 1 }

    seen.add(letters[place])
    if piece.pauses.has(row + 1) {
      stretches.push(seen.keys().sorted().join(""))
      seen.clear()
    }
  }

  stretches
}

// The rule in the owner's own numbers, using none of the code that it checks.
pub fn looks_lively(design: Design) -> Bool {
  stretches = letters_visited(design.piece())
  needed = match design.level {
    :apprentice => 5
    :lacemaker => 7
    :virtuoso => 9
  }

  Set.of(stretches.join("").bytes).size >= needed and stretches.all(seen => seen.size >= 3)
}

// A piece whose gold goes from letter to letter of each stretch's route, one row at a time.
fn routed(bobbins: Size, routes: [Str]) -> Piece {
  var pattern = Pattern(bobbins), pauses = List<Int>()
  for route in routes {
    for step in 1..route.size {
      left = Int(min(route[step - 1], route[step]) - 'A')
      pattern.add_row(turn_at(left), 500, it => it == left)
    }

    pauses.push(pattern.rows.size)
  }

  Piece { pattern, gold: routes[0][0] - 'A', pauses }
}

test "a piece is lively just when a plain count of its places says so" (design: Design) {
  expect is_lively(design.piece()) == looks_lively(design)
}

test "a piece whose gold only goes back and forth between two places is dull" {
  piece = design_named("virtuoso-31339").piece()
  expect letters_visited(piece) == ["IJ", "IJ", "IJ", "IJ", "IJ"] and not is_lively(piece)
}

test "a piece may be only just lively, over the whole of it or in one stretch" {
  (code, stretches) = each(
    ("apprentice-331", "FGH EFGH DEFGH"),
    ("lacemaker-172", "EFG ABCDE ABCD ABCD"),
    ("apprentice-6", "ABC ABCDEFGH CDEFGH"),
  )
  piece = design_named(code).piece()
  expect letters_visited(piece).join(" ") == stretches and is_lively(piece)
}

test "a stretch may end where it began" {
  piece = design_named("apprentice-1").piece()
  expect piece.pauses.all(end => piece.gold_place(end) == piece.gold) and is_lively(piece)
}

test "half of the places aren't enough, however much the gold moves, and one more is" {
  (bobbins, there_and_back, one_further) = each(
    (8, "CDEFEDC", "CDEFG"),
    (12, "DEFGHIHGFED", "DEFGHIJ"),
    (16, "EFGHIJKLKJIHGFE", "EFGHIJKLM"),
  )
  expect not is_lively(routed(bobbins, List.filled(5, there_and_back)))
  expect is_lively(routed(bobbins, List.filled(4, there_and_back) + [one_further]))
}

test "a stretch that keeps to two places makes a piece dull, wherever it comes" {
  expect not is_lively(routed(12, ["CBA", "ABCDEF", "FGHIJKL", "LKLKLK"]))
  expect not is_lively(routed(12, ["CBA", "ABABA", "ABCDEF", "FGHIJKL"]))
  expect not is_lively(routed(12, ["CBCB", "BABCDEF", "FGHI", "IJKL"]))
}

test "a stretch counts the places where it begins and ends" {
  expect is_lively(routed(12, ["CBA", "ABCDEF", "FGHIJ", "JKLKLK"]))
  expect is_lively(routed(12, ["CBA", "ABCDEF", "FGHIJKL", "LKLKJ"]))
}
