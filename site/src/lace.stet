// The shape of the lace, as SVG paths. It hangs down from y = 0, and is centered on x = 0.
import ./pattern { Pattern }
import ./strands { Strand, weave }
import ./tension { Anchor, anchors, lane_width, row_height }

pub data Point { x: F64, y: F64 }

pub fn Point.text(self) -> Text { "{@x.to_fixed(1)} {@y.to_fixed(1)}" }

pub fn Point.toward(self, other: Point, share: F64) -> Point {
  Point { x: @x + (other.x - @x) * share, y: @y + (other.y - @y) * share }
}

// A cubic Bézier curve.
pub data Curve { start: Point, leaving: Point, arriving: Point, end: Point }

// The first `share` of the curve, by de Casteljau's construction.
pub fn Curve.first(self, share: F64) -> Curve {
  leaving = @start.toward(@leaving, share)
  middle = @leaving.toward(@arriving, share)
  arriving = leaving.toward(middle, share)
  beyond = middle.toward(@arriving.toward(@end, share), share)
  Curve { start: @start, leaving, arriving, end: arriving.toward(beyond, share) }
}

pub fn Curve.path(self) -> Text {
  "M {@start.text()} C {@leaving.text()} {@arriving.text()} {@end.text()}"
}

pub type Lace {
  pub readonly bobbins: Int,
  pub readonly rows: List<List<Strand>>,
  lines: List<List<Anchor>>,
}

pub fn Lace.new(pattern: Pattern) -> Lace {
  Lace { bobbins: pattern.bobbins, rows: weave(pattern), lines: anchors(pattern) }
}

pub fn Lace.width(self) -> F64 { F64(@bobbins / 2) * lane_width }
pub fn Lace.length(self) -> F64 { F64(@rows.size) * row_height }

// The strands of the rows from `from` up to `to`, which may reach past either end of the lace.
pub fn Lace.between(self, from: Int, to: Int) -> List<Strand> {
  @rows[max(from, 0)..min(to, @rows.size)].flat_map(row => row)
}

pub fn Lace.point(self, rows_done: Int, place: Int) -> Point {
  Point { x: @lines[rows_done][place].x, y: F64(rows_done) * row_height }
}

pub fn Lace.curve(self, strand: Strand) -> Curve {
  (above, below) = (@lines[strand.row][strand.from], @lines[strand.row + 1][strand.to])
  (start, end) = (@point(strand.row, strand.from), @point(strand.row + 1, strand.to))
  leaving = Point { x: start.x + above.slope / 3.0, y: start.y + row_height / 3.0 }
  arriving = Point { x: end.x - below.slope / 3.0, y: end.y - row_height / 3.0 }
  Curve { start, leaving, arriving, end }
}

// The middle of the crossing that the thread in `place` makes in this row.
pub fn Lace.crossing(self, row: Int, place: Int) -> Point {
  meeting = @rows[row].filter(strand => strand.from == place or strand.to == place)
  middles = meeting.map(strand => @curve(strand).first(0.5).end)
  middles[0].toward(middles[1], 0.5)
}
