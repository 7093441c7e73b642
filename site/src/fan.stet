// Where the bobbins lie. They fan out round a point far above the pillow.
import math { pi }

import ./lace { Point }
import ./strands { Strand }

const radius = 950.0
pub const spacing = 43.0
const middle_head_y = 295.0

// `lift` is from 0, for a bobbin that's lying down, to 1 at the top of its arc.
pub data Pose { head: Point, degrees: F64, lift: F64 }

pub fn Pose.transform(self) -> Text {
  scale = 1.0 + 0.07 * @lift
  "translate({@head.text()}) rotate({@degrees.to_fixed(2)}) scale({scale.to_fixed(3)})"
}

pub fn resting_pose(place: Int, bobbins: Int) -> Pose { pose_at(F64(place), bobbins, 0.0, 0.0) }

// The upper bobbin swings out and the lower one draws back, so neither is ever wholly hidden.
pub fn moving_pose(strand: Strand, bobbins: Int, share: F64) -> Pose {
  eased = (1.0 - (pi * share).cos()) / 2.0
  place = F64(strand.from) + F64(strand.to - strand.from) * eased
  arc = (pi * eased).sin()
  match strand.layer {
    :resting => pose_at(place, bobbins, 0.0, 0.0)
    :under => pose_at(place, bobbins, -20.0 * arc, 0.0)
    :over => pose_at(place, bobbins, 8.0 * arc, arc)
  }
}

fn pose_at(place: F64, bobbins: Int, reach: F64, lift: F64) -> Pose {
  angle = (place - F64(bobbins - 1) / 2.0) * spacing / radius
  distance = radius + reach
  head = Point { x: distance * angle.sin(), y: middle_head_y - radius + distance * angle.cos() }
  Pose { head, degrees: -angle.to_degrees(), lift }
}

// Places are lettered for the player, since rows and pauses are numbered.
pub fn letter(place: Int) -> Text { "{Char(u8('A') + u8(place))}" }

expect [0, 1, 15].map(letter) == ["A", "B", "P"]
