// What lies round the finished lace: its loose ends, their letters, and the margins for its labels.
import ./lace { Curve, Lace, Point }
import ./tension { lane_width }

// The way that the lace lies. It's rotated anticlockwise by `degrees`, and each label is rotated
// back.
pub table Orientation | degrees: Int {
  hanging             | 0
  sideways            | 90
}

// A larger lace is shown smaller, so its labels are larger. They come to about 12 px in the least
// room that finished.css gives, which is 720 px along the lace and 264 px across.
pub fn label_size(lace: Lace) -> F64 {
  max((lace.length() + 170.0) / 60.0, (lace.width() + 90.0) / 22.0)
}

// The threads leave the lace in bunches, so their ends fan out until each has room for a letter.
// `rows_done` is 0 for the ends before the first row.
pub fn loose_end(lace: Lace, rows_done: Int, place: Int) -> Curve {
  (start, end) = (lace.point(rows_done, place), beyond(lace, rows_done, place, 2.3))
  middle = (start.y + end.y) / 2.0
  Curve { start, leaving: Point { ..start, y: middle }, arriving: Point { ..end, y: middle }, end }
}

pub fn letter_point(lace: Lace, rows_done: Int, place: Int) -> Point {
  beyond(lace, rows_done, place, 3.1)
}

// The point that's this many label sizes past one end of the lace, in line with a place's letter.
fn beyond(lace: Lace, rows_done: Int, place: Int, sizes: F64) -> Point {
  reach = sizes * label_size(lace)
  Point {
    x: (F64(place) - F64(lace.bobbins - 1) / 2.0) * letter_spacing(lace),
    y: if rows_done == 0 { -reach } else { lace.length() + reach },
  }
}

fn letter_spacing(lace: Lace) -> F64 { max(lane_width / 2.0, 1.2 * label_size(lace)) }

pub fn view_box(lace: Lace, orientation: Orientation) -> Text {
  size = label_size(lace)
  (side, end) = (max(35.0, 8.0 + 2.0 * size), 4.2 * size)
  across = max(lace.width() + 2.0 * side, F64(lace.bobbins + 1) * letter_spacing(lace))
  along = lace.length() + 2.0 * end
  match orientation {
    :hanging => "{-across / 2.0} {-end} {across} {along}"
    :sideways => "{-end} {-across / 2.0} {along} {across}"
  }
}
