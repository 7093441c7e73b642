import ./fan { Pose }
import ./dye { Dye }

const turned_wood = """
  M0 0 C7 0 8 9 3 13 Q8 15 8 18 H-8 Q-8 15 -3 13 C-8 9 -7 0 0 0 Z
  M-10 74 H10 Q11 80 5 83 Q12 87 6 92 C14 106 13 124 8 140 Q5 148 5 154 Q12 158 5 162
  Q4 170 8 178 Q10 190 0 192 Q-10 190 -8 178 Q-4 170 -5 162
  Q-12 158 -5 154 Q-5 148 -8 140 C-13 124 -14 106 -6 92 Q-12 87 -5 83 Q-11 80 -10 74 Z
  """

// The gradients that every Bobbin uses. Draw this once on the page.
pub view BobbinPaints() {
  <svg class="paints" aria-hidden="true">
    <linearGradient id="wood">
      <stop offset="0" stop-color="#4a2413"/>
      <stop offset="0.35" stop-color="#c98a55"/>
      <stop offset="0.6" stop-color="#98572c"/>
      <stop offset="1" stop-color="#3b1b0e"/>
    </linearGradient>
    <linearGradient id="roundness">
      <stop offset="0" stop-opacity="0.35"/>
      <stop offset="0.35" stop-opacity="0"/>
      <stop offset="1" stop-opacity="0.45"/>
    </linearGradient>
    <radialGradient id="glow">
      <stop offset="0" stop-color="#ffc233" stop-opacity="0.75"/>
      <stop offset="1" stop-color="#ffc233" stop-opacity="0"/>
    </radialGradient>
  </svg>
}

// A Midlands bobbin, with its ring of glass beads. All are alike, apart from their thread.
pub view Bobbin(pose: Pose, dye: Dye) {
  <g class="bobbin" data-dye={dye.name} transform={pose.transform()}>
    <ellipse class="glow" cy="60" rx="48" ry="105" fill="url(#glow)"/>
    <path
      class="shadow"
      d={turned_wood}
      transform="translate({3.0 + 7.0 * pose.lift} {3.0 + 9.0 * pose.lift})"
    />
    <circle class="wire" cy="199" r="12"/>
    <circle class="bead" cx="-11" cy="203" r="3.6"/>
    <circle class="bead" cx="11" cy="203" r="3.6"/>
    <circle class="bead large" cy="212" r="6"/>
    <path d={turned_wood} fill="url(#wood)"/>
    <rect class="winding" x="-11" y="18" width="22" height="56" rx="5"/>
    <path
      class="turns"
      d="M-11 27l22-3m-22 10l22-3m-22 10l22-3m-22 10l22-3m-22 10l22-3m-22 10l22-3m-22 10l22-3"
    />
    <rect x="-11" y="18" width="22" height="56" rx="5" fill="url(#roundness)"/>
  </g>
}
