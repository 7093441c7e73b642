// Finds the crossing at which someone's eye most likely jumped from one thread to another.
import ./pattern { Pattern, carried, carries_on, meet, never_merge }

// The rows between two pauses, as the player saw them. Their eye began on the bobbin in the place
// `start`, and they ended by pointing to the place `answer`.
pub data Stretch { from: Int, to: Int, start: Int, answer: Int }

// A crossing that would explain the answer. The bobbin being watched came to it from `place`.
// `bustle` counts the crossings that were made right beside it at the same time.
pub data Suspect { key row: Int, place: Int, went_under: Bool, bustle: Int, millis: Int }
  where millis >= 1 and 0 <= bustle <= 2

pub fn Stretch.is_within(self, pattern: Pattern) -> Bool {
  0 <= @from <= @to <= pattern.rows.size and 0 <= @start < pattern.bobbins
}

// The brief's rule for blame. The watched thread meets another in this row, and following that
// other thread from there on ends at the player's answer.
pub spec fn switch_explains(pattern: Pattern, stretch: Stretch, row: Int) -> Bool {
  if not (stretch.is_within(pattern) and stretch.from <= row < stretch.to) { return false }
  watched = carried(pattern, stretch.start, stretch.from, row)
  neighbor = pattern.rows[row].moved(watched)
  neighbor != watched and carried(pattern, neighbor, row, stretch.to) == stretch.answer
}

// The same rule, as a player would check it on the lace. The thread that they watched and the one
// that they chose cross at each crossing that fits, and nowhere else between the two pauses.
pub proof fn switches_are_meetings(
  pattern: Pattern,
  stretch: Stretch,
  watched: Int,
  chosen: Int,
  row: Int,
) {
  require stretch.is_within(pattern) and stretch.from <= row < stretch.to
  require 0 <= watched < pattern.bobbins and 0 <= chosen < pattern.bobbins
  require carried(pattern, watched, 0, stretch.from) == stretch.start
  require carried(pattern, chosen, 0, stretch.to) == stretch.answer
  claim switch_explains(pattern, stretch, row) == meet(pattern, watched, chosen, row)

  // The watched bobbin carries the watched thread as far as this row.
  carries_on(pattern, watched, 0, stretch.from, row)
  never_merge(pattern, watched, chosen, 0, row)

  // From here, the chosen thread leads to the answer, and no other does.
  carries_on(pattern, chosen, 0, row, stretch.to)
  neighbor = carried(pattern, watched, 0, row + 1)
  never_merge(pattern, neighbor, carried(pattern, chosen, 0, row), row, stretch.to)
}

// The suspect is a crossing that explains the answer, and all that it says of it is true.
pub spec fn is_true_suspect(pattern: Pattern, stretch: Stretch, suspect: Suspect) -> Bool {
  if not switch_explains(pattern, stretch, suspect.row) { return false }
  worked = pattern.rows[suspect.row]
  left = if worked.lefts.has(suspect.place) { suspect.place } else { suspect.place - 1 }
  on_left = if worked.lefts.has(left - 2) { 1 } else { 0 }
  on_right = if worked.lefts.has(left + 2) { 1 } else { 0 }
  suspect.place == carried(pattern, stretch.start, stretch.from, suspect.row)
    and suspect.went_under == (worked.layer(suspect.place) == :under)
    and suspect.bustle == on_left + on_right
    and suspect.millis == worked.millis
}

// No crossing is listed twice, so counting the suspects counts the crossings.
pub spec fn is_in_order(all: [Suspect]) -> Bool {
  every later in 0..all.size {
    every earlier in 0..later { all[earlier].row < all[later].row }
  }
}

// Every crossing that would explain the answer, from first to last.
pub fn suspects(pattern: Pattern, stretch: Stretch) -> List<Suspect> {
  require stretch.is_within(pattern)
  claim every found in result { is_true_suspect(pattern, stretch, found) }
  claim is_in_order(result)
  claim every row in stretch.from..stretch.to {
    if switch_explains(pattern, stretch, row) {
      any found in result { found.row == row }
    }
  }

  var all = List<Suspect>()
  for row in stretch.from..stretch.to {
    watched = pattern.follow(stretch.start, stretch.from, row)
    neighbor = pattern.rows[row].moved(watched)
    if neighbor != watched and pattern.follow(neighbor, row, stretch.to) == stretch.answer {
      all.push(describe(pattern, row, watched))
    }
  }

  all
}

fn describe(pattern: Pattern, row: Int, place: Int) -> Suspect {
  worked = pattern.rows[row]
  left = min(place, worked.moved(place))
  bustle = [left - 2, left + 2].count(beside => worked.lefts.has(beside))
  Suspect { row, place, went_under: worked.layer(place) == :under, bustle, millis: worked.millis }
}

// How easy it was to slip here. This is a rule of thumb: the eye is likeliest to lose a bobbin that
// is hidden under another, in a crowd, and moving fast.
pub fn Suspect.risk(self) -> Int {
  hazards = 2 + @bustle + (if @went_under { 3 } else { 0 })
  hazards * 100_000 / @millis
}

// Going underneath, a bigger crowd and a quicker row each make a slip no less likely.
pub proof fn hazards_add_to_risk(easy: Suspect, hard: Suspect) {
  require hard.went_under or not easy.went_under
  require hard.bustle >= easy.bustle and hard.millis <= easy.millis
  claim hard.risk() >= easy.risk()
}

// None of the three is ignored. The score is rounded, so this is for rows of up to a second, which
// covers every level, and for a difference in speed of at least 5 ms.
pub proof fn each_hazard_counts(easy: Suspect, hard: Suspect) {
  require hard.went_under or not easy.went_under
  require hard.bustle >= easy.bustle and hard.millis <= easy.millis <= 1000
  claim if hard.went_under != easy.went_under { hard.risk() > easy.risk() }
  claim if hard.bustle > easy.bustle { hard.risk() > easy.risk() }
  claim if hard.millis <= easy.millis - 5 { hard.risk() > easy.risk() }
}

// Of suspects that are equally risky, this takes the last, since attention tires.
pub fn likeliest(all: [Suspect]) -> Suspect? {
  claim (result is none) == all.is_empty()
  claim if result is some(chosen) {
    all.has(chosen) and every other in all { other.risk() <= chosen.risk() }
  }

  claim if is_in_order(all) and result is some(chosen) {
    every other in all { other.row <= chosen.row or other.risk() < chosen.risk() }
  }

  var best = try all.first()
  for suspect in all {
    if suspect.risk() >= best.risk() { best = suspect }
  }

  best
}
