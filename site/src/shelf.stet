// Where the sample book is kept. Each game is written once, under a key of its own, so that two
// tabs can't save over each other.
import json
import page
import storage
import time

import ./book { Book, Stored }
import ./design { Design }

const prefix = "book/"

// Nothing is ever sent. This is the area that outlasts a crash of the browser.
const area = page.StorageArea.unsent

pub var book = read_book()

live other_tabs = storage.watch(prefix, on.outside_change: read_again())

fn game_keys() -> List<Text> { Storage.keys(area).filter(id => id.starts_with(prefix)) }

fn read_book() -> Book {
  Book(game_keys().filter_map(id => Stored { id, text: try Storage.get(area, id) }))
}

// A tab that was asleep hasn't heard what the others saved.
pub fn read_again() { @book = read_book() }

// Returns false, and leaves the book as it was, if the game couldn't be saved.
pub fn keep(design: Design, answers: [Int]) -> Bool {
  today = time.date(Clock.now() + 1m * Window.utc_offset_minutes())
  kept = read_book().next(design, answers, today) else return false
  if not Storage.set(area, "{prefix}{page.uuid()}", json.encode(kept)) { return false }
  read_again()
  for entry in @book.pushed_out { _ = Storage.set(area, entry.id, none) }
  true
}

// The damaged games go too.
pub fn empty() {
  for id in game_keys() { _ = Storage.set(area, id, none) }
  read_again()
}
