// Puts the review and the book into words. Rows and pauses are counted from 1 for the player.
import time { Date }

import ./blame { Suspect }
import ./design { Design }
import ./fan { letter }
import ./pattern { Pattern }
import ./review { Finding }

pub fn piece_name(design: Design) -> Text { "{design.level.title}’s piece no. {design.number}" }

pub fn date(day: Date) -> Text {
  "{day.day} {time.month_names[day.month - 1][..3]} {day.year}"
}

pub fn headline(findings: [Finding]) -> Text {
  lost =
    findings.first_where(it => not it.is_right()) else return "You found the gold at every pause."
  match lost.blamed() {
    some(suspect) => "You likely lost the gold at row {suspect.row + 1}."
    none => "You lost the gold before pause {lost.pause + 1}."
  }
}

pub fn title(finding: Finding) -> Text {
  match finding.verdict {
    :kept => "On the gold"
    :regained => "Back on the gold"
    :stayed => "Still astray"
    :jumped(suspect) => "A slip at row {suspect.row + 1}"
    :unexplained => "No crossing to blame"
  }
}

pub fn outcome(finding: Finding) -> Text {
  chosen = letter(finding.stretch.answer)
  if finding.is_right() { return "You chose {chosen}, and it was gold." }
  "You chose {chosen}, but {letter(finding.gold)} was gold."
}

pub fn explanation(finding: Finding, pattern: Pattern) -> Text? {
  watched = if finding.began_on_gold {
    "the gold thread"
  } else {
    "your thread from pause {finding.pause}"
  }

  match finding.verdict {
    :kept => none
    :regained => "You left the wrong thread and found the right one."
    :stayed => "There was no new slip. You kept to {watched}."
    :jumped(suspect) => slip(suspect, pattern, watched) + rivals(finding.suspects.size - 1)
    :unexplained => "No single switch leads there: {watched} never met that one in rows {finding.stretch.from + 1} to {finding.stretch.to}."
  }
}

fn slip(suspect: Suspect, pattern: Pattern, watched: Str) -> Text {
  row = pattern.rows[suspect.row]
  left = min(suspect.place, row.moved(suspect.place))
  way = if suspect.went_under { "under" } else { "over" }
  "In the {row.turn.name} of {letter(left)} and {letter(left + 1)}, {watched} went {way} the one you chose."
}

fn rivals(count: Int) -> Text {
  if count == 0 {
    " No other crossing fits."
  } else {
    " It’s the likeliest of {count + 1} crossings that fit."
  }
}

// What a replay says while it shows this row.
pub fn commentary(finding: Finding, row: Int) -> Text {
  match finding.verdict {
    :kept | :regained => "Here’s the way that the gold went."
    :stayed => "You’re following the pink bobbin."
    :jumped(suspect) if row < suspect.row => "Watch for the slip at row {suspect.row + 1}."
    :jumped(suspect) if row == suspect.row => "Here your eye most likely jumped to the neighbor."
    :jumped(_) => "From there, the pink bobbin leads to your answer."
    :unexplained if finding.began_on_gold => "No single switch leads to your answer."
    :unexplained => "No single switch leads from your answer at pause {finding.pause} to this one."
  }
}
