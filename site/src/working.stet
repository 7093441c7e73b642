// The screen on which the game is played.
import ./fan { letter, resting_pose }
import ./framing { KeepInView }
import ./keypad { Keypad }
import ./pillow { Cover, Pillow }
import ./play
import ./dye { Dyed, gilded }
import ./wording

pub view Working() {
  // Once the game has begun, nothing that's drawn says which thread is gold.
  live dyed: List<Dyed> = if play.game.phase == :showing { [gilded(play.piece)] } else { [] }

  <div id="game" class="working">
    <div class="stage">
      (row, share) = play.game.moment()
      <Pillow lace={play.lace} row={row} share={share} dyed={@dyed}>
        <Cover label={wording.piece_name(play.design)}/>
        if play.game.phase == :asking {
          for place in 0..play.lace.bobbins { <Choice place={place}/> }
        }
        if play.game.phase == :settling and play.game.answers.last() is some(place) {
          <Outline place={place} class="chosen"/>
        }
      </Pillow>
    </div>

    // Until Begin the bars are empty, and their place is in view whenever Begin is.
    if play.is_link_damaged {
      <p class="apology" role="alert">"That link doesn’t name a piece, so here’s a new one."</p>
    } else {
      <Progress/>
    }
    <Prompt/>
  </div>
  <KeepInView id="game"/>
  if play.game.phase == :asking { <Keypad/> }
}

view Choice(place: Int) {
  <Outline
    place={place}
    class="choice"
    role="button"
    tabindex="0"
    aria-label="Bobbin {letter(place)}"
    on.click={play.point_to(place)}
    on.keydown.enter={play.point_to(place)}
    on.keydown.space.prevent={play.point_to(place)}
  />
}

view Outline(place: Int, ...path) {
  pose = resting_pose(place, play.lace.bobbins)
  <path d="M-20 0a20 20 0 0 1 40 0l6 242a26 26 0 0 1-52 0z" transform={pose.transform()} .../>
}

// A bar for each stretch, which ends in a pin for its pause.
view Progress() {
  <div class="progress" aria-hidden="true">
    for pause, end in play.piece.pauses key pause {
      start = play.piece.stretch_start(pause)
      <progress
        max={end - start}
        value={(play.game.rows_done - start).clamp(0, end - start)}
      ></progress>
      <span class="pause" class.answered={pause < play.game.answers.size}>
        {play.game.answers.get(pause).map(letter) else "?"}
      </span>
    }
  </div>
}

view Prompt() {
  <div class="prompt">
    <div role="status">
      match play.game.phase {
        :showing => {
          <h2>"Bobbin {letter(play.piece.gold)} carries the " <em>"gold"</em> " thread."</h2>
          <p>"It will turn plain, like the rest. Follow it, and point to it at each pause."</p>
        }
        :settling | :working if play.is_held => {
          <h2>"The bobbins are held."</h2>
          <p>"They’ll go on from just where they are."</p>
        }
        :settling => {
          <h2>"Keep your eye on {letter(play.game.answers.last() else play.piece.gold)}."</h2>
          <p>"The bobbins are about to move."</p>
        }
        :working => {
          <h2>"Cross, twist, cross…"</h2>
          <p>"The hands get quicker as the lace grows."</p>
        }
        :asking | :finished => {
          <h2>"Which bobbin is " <em>"gold"</em> "?"</h2>
          <p>
            "Pause {play.game.answers.size + 1} of {play.piece.pauses.size}. You’ll find out when the lace is uncovered."
          </p>
        }
      }
    </div>
    if play.game.phase == :showing {
      <button class="primary" autofocus on.click={play.begin()}>"Begin"</button>
    } else if play.is_held {
      <button class="primary" on.click={play.carry_on()}>"Carry on"</button>
    } else if play.game.phase == :working {
      <button class="ghost" on.click={play.hold()}>"Hold"</button>
    }
  </div>
}
