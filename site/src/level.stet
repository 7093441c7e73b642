import json { Json }

// The first row of a piece takes `first_millis`, and the work quickens toward `last_millis`.
pub table Level | title: Str   | bobbins: Size | pauses: Int | first_millis: Int | last_millis: Int {
  apprentice    | "Apprentice" | 8             | 3           | 680               | 330
  lacemaker     | "Lacemaker"  | 12            | 4           | 500               | 220
  virtuoso      | "Virtuoso"   | 16            | 5           | 380               | 150
}

Level is Json

pub fn Level.harder(self) -> Level? { Level.all.get(Int(self) + 1) }
