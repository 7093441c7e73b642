// How the player is doing. Only first tries count, since they've seen a repeat's answers.
import ./book { Entry, Kept }
import ./level { Level }
import ./review { Finding }

const games_in_tally = 10

pub data Tally { games: Int, right: Int, asked: Int }

// Totals the level's newest ten first tries, and the ten before those.
pub fn tallies(entries: [Entry], level: Level) -> (Tally, Tally) {
  spec counted = entries.filter(it => not it.kept.is_repeat and it.kept.design.level == level)
  claim totals(result.0, counted[..min(counted.size, 10)])
  claim totals(result.1, counted[min(counted.size, 10)..min(counted.size, 20)])

  tries = entries.filter(it => not it.kept.is_repeat and it.kept.design.level == level)
  (middle, end) = (min(tries.size, games_in_tally), min(tries.size, 2 * games_in_tally))
  (tally(tries[..middle]), tally(tries[middle..end]))
}

spec fn totals(found: Tally, entries: [Entry]) -> Bool {
  found.games == entries.size
    and found.right == entries.sum(it => it.kept.right())
    and found.asked == entries.sum(it => it.kept.answers.size)
}

fn tally(entries: [Entry]) -> Tally {
  Tally {
    games: entries.size,
    right: entries.sum(it => it.kept.right()),
    asked: entries.sum(it => it.kept.answers.size),
  }
}

// Counts the slips that only one crossing fits, where the watched thread went under or else over.
// The other slips are guesses that favor going under, so they'd only show that back.
pub fn clear_slips(entries: [Entry], went_under: Bool) -> Int {
  claim result == entries
    .filter(it => not it.kept.is_repeat)
    .sum(
      it => it.kept.findings().count(
        finding => finding.verdict is :jumped(blamed)
          and finding.suspects.size == 1
          and blamed.went_under == went_under
      )
    )

  entries
    .filter(it => not it.kept.is_repeat)
    .sum(it => it.kept.findings().count(finding => is_clear_slip(finding, went_under)))
}

fn is_clear_slip(finding: Finding, went_under: Bool) -> Bool {
  finding.suspects.size == 1 and finding.blamed()?.went_under == went_under
}

// However well it went, playing a piece again can't flatter the figures.
pub proof fn a_repeat_adds_nothing(entries: [Entry], level: Level, went_under: Bool) {
  require entries.size > 0 and entries[0].kept.is_repeat
  claim if tallies(entries, level) returns after {
    if tallies(entries[1..], level) returns earlier { after == earlier }
  }

  claim clear_slips(entries, went_under) == clear_slips(entries[1..], went_under)
}
