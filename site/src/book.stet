// Which finished games the sample book has, and in what order.
import json { Json }
import time { Date }

import ./design { Design }
import ./review { Finding, review }

const most_games = 100

// Games are put in order by counting them, since a clock can be set back. The limit is the largest
// whole number that any reader of JSON keeps exactly.
pub type Serial = Int where 1 <= it <= 9_007_199_254_740_991

// All that's saved of a game. Its lace and its verdicts are worked out again from this. No field
// has a default, since that would be a guess at a damaged game.
pub data Kept { serial: Serial, design: Design, answers: List<Int>, day: Date, is_repeat: Bool }
  where answers.size == design.level.pauses
    and answers.all(place => 0 <= place < design.level.bobbins)

Kept is Json { is_saved = true }

pub fn Kept.findings(self) -> List<Finding> { review(@design.piece(), @answers) }

pub fn Kept.right(self) -> Int {
  claim result == @findings().count(it => it.stretch.answer == it.gold)
  claim 0 <= result <= @answers.size

  @findings().count(it => it.is_right())
}

// A text from the browser's storage, and the game that it was read as. `id` is its key there.
pub data Stored { id: Text, text: Text }
pub data Entry { key id: Text, kept: Kept }

// `pushed_out` has the games that are still stored, but are too old to be in the book.
pub type Book {
  pub readonly entries: List<Entry>,
  pub readonly pushed_out: List<Entry>,
  pub readonly unreadable: Int,
}
  claim @entries.size <= 100
  claim every later in 0..@entries.size {
    every earlier in 0..later { @entries[earlier].kept.serial >= @entries[later].kept.serial }
  }
  // A game only goes when the book is full, and never while an older one stays.
  claim @pushed_out.is_empty() or @entries.size == 100
  claim every gone in @pushed_out {
    every entry in @entries { entry.kept.serial >= gone.kept.serial }
  }

pub fn Book.new(stored: [Stored]) -> Book {
  // Each stored game is in the book once, or has been pushed out, or is counted as unreadable.
  claim is_permutation(result.entries + result.pushed_out, stored.filter_map(entry_of))
  claim result.entries.size + result.pushed_out.size + result.unreadable == stored.size

  all = stored.filter_map(entry_of).sorted_by(entry => -entry.kept.serial)
  count = min(all.size, most_games)
  Book { entries: all[..count], pushed_out: all[count..], unreadable: stored.size - all.size }
}

fn entry_of(stored: Stored) -> Entry? {
  Entry { id: stored.id, kept: try json.try_decode<Kept>(stored.text) }
}

// What to save of a game that has just been finished. It's none if the serials have run out.
pub fn Book.next(self, design: Design, answers: [Int], day: Date) -> Kept? {
  claim (result is none) == any entry in @entries { entry.kept.serial == 9_007_199_254_740_991 }
  claim if result is some(kept) {
    kept.design == design and kept.answers == answers and kept.day == day
  }

  claim if result is some(kept) {
    kept.is_repeat == any entry in @entries { entry.kept.design == design }
  }

  // Whatever the date, it's the newest, so it can't be the one that's pushed out.
  claim if result is some(kept) {
    every entry in @entries { entry.kept.serial < kept.serial }
  }

  serial = try Serial.of(if @entries.first() is some(newest) { newest.kept.serial + 1 } else { 1 })
  Kept { serial, design, answers, day, is_repeat: @entries.any(it => it.kept.design == design) }
}
