// The finished lace, with the player's answers and slips marked on it.
import extra/zoomable { Zoomable }

import ./fan { letter }
import ./lace { Lace, Point }
import ./review { Finding }
import ./tension { row_height }
import ./threads { Threads }
import ./trim { Orientation, label_size, letter_point, loose_end, view_box }
import ./uncovered { End, Uncovered }
import ./windows { WindowWatcher, is_wide }

// The lace lies on its side if the window is wide enough, and otherwise hangs as it was made.
pub view FinishedLace(uncovered: Uncovered, findings: [Finding]) {
  var orientation = orientation_for_window()

  lace = uncovered.lace

  <WindowWatcher on.resize={@orientation = orientation_for_window()}/>
  <div class="finished velvet" class.sideways={@orientation == :sideways}>
    <Zoomable label="The finished lace" most={5.0}>
      <svg
        class="whole-lace"
        viewBox={view_box(lace, @orientation)}
        role="img"
        aria-label="The lace, with its gold thread"
      >
        <g transform="rotate({-@orientation.degrees})" font-size={8.0 + lace.width() / 45.0}>
          for finding in findings {
            <PauseLine lace={lace} finding={finding} orientation={@orientation}/>
          }
          <Fringes uncovered={uncovered}/>
          <Threads lace={lace} strands={lace.between(0, lace.rows.size)} dyed={uncovered.dyed}/>
          for finding in findings { <Marks lace={lace} finding={finding}/> }
          <g class="labels" font-size={label_size(lace)}>
            for end in uncovered.ends key (end.rows_done, end.place) {
              <EndLetter lace={lace} end={end} orientation={@orientation}/>
            }
            for finding in findings {
              <RowLabel lace={lace} row={finding.stretch.to} orientation={@orientation}/>
            }
          </g>
        </g>
      </svg>
    </Zoomable>
    <div class="cloth"></div>
  </div>
}

fn orientation_for_window() -> Orientation {
  if is_wide() { :sideways } else { :hanging }
}

view PauseLine(lace: Lace, finding: Finding, orientation: Orientation) {
  end = Point { x: lace.width() / 2.0 + 15.0, y: F64(finding.stretch.to) * row_height }

  <g class="pause-line" class.right={finding.is_right()}>
    <path d="M {end.text()} H {-lace.width() / 2.0 - 6.0 - 1.7 * label_size(lace)}"/>
    <g transform="translate({end.text()}) rotate({orientation.degrees})">
      <circle r="0.75em"/>
      <text y="0.35em">"{finding.pause + 1}"</text>
    </g>
  </g>
}

// It's at the other end of the pause's line from its number, on the side of the row that it names.
view RowLabel(lace: Lace, row: Int, orientation: Orientation) {
  corner = Point {
    x: -lace.width() / 2.0 - 6.0,
    y: F64(row) * row_height - 0.35 * label_size(lace),
  }

  <text class="row-label" transform="translate({corner.text()}) rotate({orientation.degrees})">
    if orientation == :hanging {
      <tspan x="0" y="-1em">"row"</tspan>" "<tspan x="0" y="0">"{row}"</tspan>
    } else {
      <tspan y="1em">"row {row}"</tspan>
    }
  </text>
}

view Fringes(uncovered: Uncovered) {
  for end in uncovered.ends key (end.rows_done, end.place) {
    <path
      class="fringe"
      data-dye={end.dye.name}
      d={loose_end(uncovered.lace, end.rows_done, end.place).path()}
    />
  }
}

view EndLetter(lace: Lace, end: End, orientation: Orientation) {
  at = letter_point(lace, end.rows_done, end.place)

  <text
    class="end-letter"
    data-dye={end.dye.name}
    y="0.35em"
    transform="translate({at.text()}) rotate({orientation.degrees})"
  >
    {letter(end.place)}
  </text>
}

// A pin in the thread that was chosen, and a ring round each crossing that would explain it.
view Marks(lace: Lace, finding: Finding) {
  answer = lace.point(finding.stretch.to, finding.stretch.answer)

  <g data-pause={finding.pause + 1} class.right={finding.is_right()}>
    for suspect in finding.suspects {
      at = lace.crossing(suspect.row, suspect.place)
      if finding.blamed() == suspect {
        <circle class="blamed" cx={at.x.to_fixed(1)} cy={at.y.to_fixed(1)} r="13"/>
      } else {
        <circle class="rival" cx={at.x.to_fixed(1)} cy={at.y.to_fixed(1)} r="7"/>
      }
    }
    <circle class="answer" cx={answer.x.to_fixed(1)} cy={answer.y.to_fixed(1)} r="4"/>
  </g>
}

// A close look at the crossing that's blamed, or else at the answer.
pub view Loupe(uncovered: Uncovered, finding: Finding) {
  lace = uncovered.lace
  row = finding.blamed()?.row else finding.stretch.to
  center = match finding.blamed() {
    some(suspect) => lace.crossing(row, suspect.place)
    none => lace.point(row, finding.stretch.answer)
  }

  <svg class="loupe" viewBox="{center.x - 26.0} {center.y - 26.0} 52 52" aria-hidden="true">
    <Fringes uncovered={uncovered}/>
    <Threads lace={lace} strands={lace.between(row - 3, row + 4)} dyed={uncovered.dyed}/>
    <Marks lace={lace} finding={finding}/>
  </svg>
}

pub view Legend() {
  <ul class="legend">
    <Key label="The gold thread"><path class="fringe" data-dye="gold" d="M-9 0H9"/></Key>
    <Key label="Where your eye went"><path class="fringe" data-dye="strayed" d="M-9 0H9"/></Key>
    <Key label="Your answer"><circle class="answer" r="5"/></Key>
    <Key label="Likeliest slip"><circle class="blamed" r="9"/></Key>
    <Key label="Also fits"><circle class="rival" r="7"/></Key>
  </ul>
}

view Key(label: Str, children: view()) {
  <li><svg viewBox="-11 -11 22 22" aria-hidden="true">children()</svg>{label}</li>
}
