// One game in the sample book.
import icons { Icon }

import ./book { Kept }
import ./dye { gilded }
import ./lace { Lace }
import ./piece { Piece }
import ./play
import ./threads { Threads }
import ./wording

pub view Swatch(kept: Kept, on.choose) {
  live piece = kept.design.piece()
  live right = kept.right()
  live is_covered = play.game.must_hide(@piece)

  <button class="plain swatch" disabled={@is_covered} on.click={on.choose()}>
    if @is_covered {
      <span class="picture covered">
        <Icon name={icons.eye_off}/>
        "Covered while you play this lace, or it would give the gold away. "
      </span>
    } else {
      <Picture piece={@piece}/>
    }
    <span class="name">"{wording.piece_name(kept.design)} "</span>
    <span class="facts">
      <span class="day">"{wording.date(kept.day)} "</span>
      if kept.is_repeat { <span class="badge">"Repeat "</span> }
      <span class="score" class.perfect={@right == kept.answers.size}>
        "{@right} of {kept.answers.size} right"
      </span>
    </span>
  </button>
}

// The lace lies on its side, as it does in a wide window's review.
view Picture(piece: Piece) {
  lace = Lace(piece.pattern)

  <svg
    class="picture velvet"
    viewBox="0 {-lace.width() / 2.0} {lace.length()} {lace.width()}"
    aria-hidden="true"
  >
    <g transform="rotate(-90)">
      <Threads lace={lace} strands={lace.between(0, lace.rows.size)} dyed={[gilded(piece)]}/>
    </g>
  </svg>
}
