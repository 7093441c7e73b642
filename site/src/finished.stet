// The finished lace, with the player's answers and slips marked on it.
import extra/zoomable { Zoomable }

import ./dye { Dyed, end_dye }
import ./lace { Lace, Point }
import ./review { Finding }
import ./tension { row_height }
import ./threads { Threads }

const fringe = 26.0
const margin = 44.0
const wide_window = "(min-width: 48rem)"

// The lace lies on its side if the window is wide enough, and otherwise hangs as it was made.
pub view FinishedLace(lace: Lace, findings: [Finding], dyed: [Dyed], last_followed: Int?) {
  var is_wide = Window.matches_media(wide_window)

  task follow_window {
    loop {
      await Window.wait_for(["resize"])
      @is_wide = Window.matches_media(wide_window)
    }
  }

  <div class="finished velvet" class.sideways={@is_wide}>
    <Zoomable label="The finished lace" most={5.0}>
      <svg
        class="whole-lace"
        viewBox={view_box(lace, @is_wide)}
        role="img"
        aria-label="The lace, with its gold thread"
      >
        turn = if @is_wide { 90 } else { 0 }
        <g transform="rotate({-turn})" font-size={8.0 + lace.width() / 45.0}>
          for finding in findings { <PauseLine lace={lace} finding={finding} turn={turn}/> }
          <Fringes lace={lace} dyed={dyed} last_followed={last_followed}/>
          <Threads lace={lace} strands={lace.between(0, lace.rows.size)} dyed={dyed}/>
          for finding in findings { <Marks lace={lace} finding={finding}/> }
        </g>
      </svg>
    </Zoomable>
    <div class="cloth"></div>
  </div>
}

fn view_box(lace: Lace, is_sideways: Bool) -> Text {
  (across, along) = (lace.width() + 1.6 * margin, lace.length() + 2.0 * margin)
  if is_sideways { return "{-margin} {-across / 2.0} {along} {across}" }
  "{-across / 2.0} {-margin} {across} {along}"
}

// `turn` is the degrees that set its number upright.
view PauseLine(lace: Lace, finding: Finding, turn: Int) {
  end = Point { x: lace.width() / 2.0 + 15.0, y: F64(finding.stretch.to) * row_height }

  <g class="pause-line" class.right={finding.is_right()}>
    <path d="M {end.text()} H {-end.x}"/>
    <g transform="translate({end.text()}) rotate({turn})">
      <circle r="0.75em"/>
      <text y="0.35em">"{finding.pause + 1}"</text>
    </g>
  </g>
}

// The loose ends, before the first row and after the last. Nobody has strayed before the first.
view Fringes(lace: Lace, dyed: [Dyed], last_followed: Int?) {
  for strand in lace.rows[0] {
    <path
      class="fringe"
      data-dye={end_dye(strand, dyed, none).name}
      d="M {lace.curve(strand).start.text()} v {-fringe}"
    />
  }
  for strand in lace.rows[lace.rows.size - 1] {
    <path
      class="fringe"
      data-dye={end_dye(strand, dyed, last_followed).name}
      d="M {lace.curve(strand).end.text()} v {fringe}"
    />
  }
}

// A pin in the thread that was chosen, and a ring round each crossing that would explain it.
view Marks(lace: Lace, finding: Finding) {
  answer = lace.point(finding.stretch.to, finding.stretch.answer)

  <g data-pause={finding.pause + 1} class.right={finding.is_right()}>
    for suspect in finding.suspects {
      at = lace.crossing(suspect.row, suspect.place)
      if finding.blamed() == suspect {
        <circle class="blamed" cx={at.x.to_fixed(1)} cy={at.y.to_fixed(1)} r="13"/>
      } else {
        <circle class="rival" cx={at.x.to_fixed(1)} cy={at.y.to_fixed(1)} r="7"/>
      }
    }
    <circle class="answer" cx={answer.x.to_fixed(1)} cy={answer.y.to_fixed(1)} r="4"/>
  </g>
}

// A close look at the crossing that's blamed, or else at the answer.
pub view Loupe(lace: Lace, finding: Finding, dyed: [Dyed], last_followed: Int?) {
  row = finding.blamed()?.row else finding.stretch.to
  center = match finding.blamed() {
    some(suspect) => lace.crossing(row, suspect.place)
    none => lace.point(row, finding.stretch.answer)
  }

  <svg class="loupe" viewBox="{center.x - 26.0} {center.y - 26.0} 52 52" aria-hidden="true">
    <Fringes lace={lace} dyed={dyed} last_followed={last_followed}/>
    <Threads lace={lace} strands={lace.between(row - 3, row + 4)} dyed={dyed}/>
    <Marks lace={lace} finding={finding}/>
  </svg>
}

pub view Legend() {
  <ul class="legend">
    <Key label="The gold thread"><path class="fringe" data-dye="gold" d="M-9 0H9"/></Key>
    <Key label="Where your eye went"><path class="fringe" data-dye="strayed" d="M-9 0H9"/></Key>
    <Key label="Your answer"><circle class="answer" r="5"/></Key>
    <Key label="Likeliest slip"><circle class="blamed" r="9"/></Key>
    <Key label="Also fits"><circle class="rival" r="7"/></Key>
  </ul>
}

view Key(label: Str, children: view()) {
  <li><svg viewBox="-11 -11 22 22" aria-hidden="true">children()</svg>{label}</li>
}
