// Makes up a piece of lace. It's worked in *courses*, each a line of stitches across the pillow. A
// stitch joins two pairs, and every other course is shifted by a pair, as bricks are in a wall.
import json { Json }
import random

import ./level { Level }
import ./pattern { Millis, Pattern, Turn }
import ./piece { Piece }

pub const highest_number = 99_999

pub type Number = Int where 1 <= it <= highest_number

// The same design always gives the same piece, so it can be tried again or sent to a friend.
pub data Design { level: Level, number: Number }
Design is Json

const course_turns: List<Turn> = [:cross, :twist, :cross, :twist, :twist]
const courses_in_motif = 6
const courses_in_first_stretch = 3

// A stitch makes the course's turns that have a letter, and waits during those that have a dot.
table Stitch | steps: Str {
  half       | "C..T."
  tulle      | "CT.T."
  cloth      | "CTC.."
  whole      | "CTCT."
  mechlin    | "CTCTT"
  open       | ".T.T."
}

pub fn Design.piece(self) -> Piece {
  // Links have to outlast an upgrade, and Stet promises that `stream` and `below` won't change.
  var rng = random.stream(@number, Int(@level))
  motif = choose_motif(edit rng, @level.bobbins)
  lengths = List.filled_by(@level.pauses, pause => courses_in_first_stretch + pause)

  var pattern = Pattern(@level.bobbins), pauses = List<Int>(), course = 0
  for length in lengths {
    for _ in 0..length {
      millis = row_millis(@level, course, lengths.sum())
      work_course(edit pattern, motif[course % motif.size], millis)
      course += 1
    }

    pauses.push(pattern.rows.size)
  }

  // The outermost pairs have the least to do, so the gold thread starts further in.
  Piece { pattern, gold: 2 + rng.below(@level.bobbins - 4), pauses }
}

// The courses that a piece repeats.
fn choose_motif(edit rng: random.Rng, bobbins: Int) -> List<List<Stitch>> {
  var motif = List<List<Stitch>>()
  for course in 0..courses_in_motif {
    // Only every third course may leave holes, so that the lace holds together.
    choices = Stitch.all.filter(stitch => stitch != :open or course % 3 == 2)
    motif.push(choose_course(edit rng, bobbins, course % 2 * 2, choices))
  }

  motif
}

// Gives the stitch that's worked at each gap between two bobbins. The right half mirrors the left,
// and what's outside any stitch is left open.
fn choose_course(
  edit rng: random.Rng,
  bobbins: Int,
  shift: Int,
  choices: [Stitch],
) -> List<Stitch> {
  var course = List.filled(bobbins - 1, Stitch.open)
  for first in shift..bobbins / 2 by 4 {
    stitch = choices[rng.below(choices.size)]
    for gap in first..first + 3 {
      course[gap] = stitch
      course[bobbins - 2 - gap] = stitch
    }
  }

  course
}

fn work_course(edit pattern: Pattern, course: [Stitch], millis: Millis) {
  for step, turn in course_turns {
    pattern.add_row(turn, millis, gap => course[gap].steps[step] != '.')
  }
}

fn row_millis(level: Level, course: Int, courses: Int) -> Millis {
  level.first_millis - (level.first_millis - level.last_millis) * course / (courses - 1)
}
