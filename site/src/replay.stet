// Plays one stretch again slowly, with its threads in color.
import icons { Icon }
import widgets/dialog

import ./dye { followed_at }
import ./piece { Piece }
import ./pillow { Cover, Pillow }
import ./play { longest_frame_millis }
import ./review { Finding }
import ./uncovered { Uncovered }
import ./wording

// The slider counts in ticks. They're coarse, so that the arrow keys move it at a useful pace.
const ticks_in_row = 10
const row_millis = 800.0
const blamed_row_millis = 2800.0
const rows_before_slip = 2

pub view Replay(piece: Piece, uncovered: Uncovered, finding: Finding, on.close) {
  live stretch = finding.stretch
  live blamed_row = finding.blamed()?.row

  // `position` counts rows from the top of the lace.
  var position = F64(max(@stretch.from, (@blamed_row else 0) - rows_before_slip))
  var is_playing = true
  live row = @position.to_int_clamped(@stretch.from, @stretch.to - 1)
  live share = @position - F64(@row)
  live followed = followed_at(piece, finding, @row, @share)
  live is_over = @position >= F64(@stretch.to)

  task run_on {
    run while @is_playing

    var last_frame = await Window.next_frame()
    while not @is_over {
      now = await Window.next_frame()
      pace = if @blamed_row == @row { blamed_row_millis } else { row_millis }
      millis = min(now - last_frame, F64(longest_frame_millis))
      @position = min(@position + millis / pace, F64(@stretch.to))
      last_frame = now
    }

    @is_playing = false
  }

  fn toggle() {
    if @is_over { @position = F64(@stretch.from) }
    @is_playing = not @is_playing
  }

  fn seek(ticks: Int) {
    @is_playing = false
    @position = F64(ticks) / F64(ticks_in_row)
  }

  <dialog.Dialog class="replay" aria-label="Replay" on.close={on.close()}>
    <header>
      <h2>{wording.title(finding)}</h2>
      <button class="ghost icon" aria-label="Close" on.click={on.close()}>
        <Icon name={icons.x}/>
      </button>
    </header>
    <div class="screen">
      <Pillow
        lace={uncovered.lace}
        row={@row}
        share={@share}
        dyed={uncovered.dyed}
        followed={@followed}
      >
        <Cover label="Row {@row + 1}: {piece.pattern.rows[@row].turn.name}"/>
      </Pillow>
    </div>
    <p class="caption" class.slip={@blamed_row == @row and not @is_over}>
      {if @is_over { wording.outcome(finding) } else { wording.commentary(finding, @row) }}
    </p>
    <div class="controls">
      <button
        class="primary icon"
        autofocus
        aria-label={if @is_playing { "Stop" } else { "Play" }}
        on.click={toggle()}
      >
        <Icon name={if @is_playing { icons.pause } else { icons.play }}/>
      </button>
      <input
        type="range"
        aria-label="Moment"
        aria-valuetext="Row {@row + 1}"
        min={@stretch.from * ticks_in_row}
        max={@stretch.to * ticks_in_row}
        value={(@position * F64(ticks_in_row)).round().to_int_clamped()}
        on.input={seek(value)}
      />
    </div>
  </dialog.Dialog>
}
