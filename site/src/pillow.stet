// The lacemaker's pillow, at one moment of the work.
import ./bobbin { Bobbin }
import ./fan { letter, moving_pose, resting_pose }
import ./lace { Lace, Point }
import ./strands { Strand }
import ./tension { lane_width, row_height }
import ./threads { Threads }
import ./dye { Dye, Dyed, end_dye }

const lace_scale = 1.55

// The lace moves up as it grows, so that its newest row is always at this height.
const working_edge_y = 185.0
const rows_in_view = 9
const pillow_height = 570

fn pillow_width(bobbins: Int) -> Int { bobbins * 54 + 10 }

// The pixels for each of the pillow's own units, when it's fitted into a box of this size.
pub fn drawn_scale(bobbins: Int, width: F64, height: F64) -> F64 {
  min(width / F64(pillow_width(bobbins)), height / F64(pillow_height))
}

// Shows the work `share` of the way through `row`. In a replay, `followed` is the thread that the
// player's eye was on. The children are drawn on top.
pub view Pillow(
  lace: Lace,
  row: Int,
  share: F64,
  dyed: [Dyed],
  followed: Int? = none,
  children: view(),
) {
  width = pillow_width(lace.bobbins)
  lace_top = working_edge_y - (F64(row) + share) * row_height * lace_scale

  <svg
    class="pillow velvet"
    viewBox="{-width / 2} 0 {width} {pillow_height}"
    role="group"
    aria-label="A lace pillow with {lace.bobbins} bobbins"
  >
    <g transform="translate(0 {lace_top.to_fixed(1)}) scale({lace_scale})">
      <Pricking lace={lace}/>
      <WorkedRows lace={lace} rows_done={row} dyed={dyed}/>
      <Threads lace={lace} strands={lace.rows[row]} dyed={dyed} share={share}/>
      for left in 0..lace.bobbins by 2 {
        <circle
          class="pin"
          cx={lace.point(0, left).toward(lace.point(0, left + 1), 0.5).x}
          cy="-2"
          r="4.6"
        />
      }
    </g>
    for place in 0..lace.bobbins {
      <text
        class="letter"
        font-size={14 + lace.bobbins * 3 / 4}
        y="252"
        transform={resting_pose(place, lace.bobbins).transform()}
        aria-hidden="true"
      >
        {letter(place)}
      </text>
    }
    for strand in lace.rows[row].sorted_by(it => Int(it.layer)) {
      <Hanging lace={lace} strand={strand} share={share} dye={end_dye(strand, dyed, followed)}/>
    }
    children()
  </svg>
}

// The card of pinholes that lace is worked on. It's the same for every piece, so it gives no hints.
view Pricking(lace: Lace) {
  half = lace.width() / 2.0 + 14.0

  <g class="pricking">
    <rect x={-half} y="-40" width={2.0 * half} height={lace.length() + 60.0} rx="6"/>
    for column in 0..=lace.bobbins {
      x = F64(column - lace.bobbins / 2) * lane_width / 2.0
      <path d="M {x} {column % 2 * 12 - 26} V {lace.length()}"/>
    }
  </g>
}

// This is a view of its own so that it's drawn once for each row, and not for each frame.
view WorkedRows(lace: Lace, rows_done: Int, dyed: [Dyed]) {
  <Threads lace={lace} strands={lace.between(rows_done - rows_in_view, rows_done)} dyed={dyed}/>
}

// A bobbin, and the thread that joins it to the lace.
view Hanging(lace: Lace, strand: Strand, share: F64, dye: Dye) {
  pose = moving_pose(strand, lace.bobbins, share)
  top = Point { x: lace.curve(strand).first(share).end.x * lace_scale, y: working_edge_y }

  <g data-thread={strand.thread}>
    <path class="leash" data-dye={dye.name} d="M {top.text()} L {pose.head.text()}"/>
    <Bobbin pose={pose} dye={dye}/>
  </g>
}

// The cloth that hides all but the last few rows. It's wide enough for any window.
pub view Cover(label: Str) {
  hem = "M-1500-600V62" + "a20 14 0 0 0 40 0".repeat(75) + "V-600z"

  <g class="cover">
    <path class="cover-shadow" d={hem} transform="translate(0 5)"/>
    <path class="cloth" d={hem}/>
    <path class="eyelets" d="M-1480 64H1500"/>
    <path class="stitching" d="M-1500 50H1500"/>
    <text y="34">{label}</text>
  </g>
}
