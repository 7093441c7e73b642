// The clack of wooden bobbins as they're put down.
import browser
import icons { Icon }
import storage

import ./play

live is_on = storage.slot("sound", false)

// A browser allows sound only after a click or a key press, so this is made for the first clack.
var audio: AudioContext? = none

pub view SoundSwitch() {
  live rows_done = play.game.rows_done

  task clack_after_each_row {
    restart on @rows_done

    // A game that's opened from the book comes with its rows already done.
    if @rows_done == 0 or play.game.phase == :finished { return }
    clack(if play.piece.pattern.rows[@rows_done - 1].turn == :cross { 620.0 } else { 840.0 })
  }

  fn toggle() {
    @is_on.set(not @is_on.value)
    clack(840.0)
  }

  <button
    class="ghost icon"
    aria-label="Sound"
    data-tip="Sound"
    aria-pressed={@is_on.value}
    on.click={toggle()}
  >
    <Icon name={if @is_on.value { icons.volume_2 } else { icons.volume_x }}/>
  </button>
}

fn clack(pitch: F64) {
  if not @is_on.value { return }
  if @audio is none and window.supports("AudioContext") { @audio = AudioContext() }
  context = @audio else return

  // A wooden rod's first overtone is about 2.76 times its pitch, and its partner lands just after
  // it.
  knock(context, pitch, 0.0, 0.16)
  knock(context, pitch * 2.76, 0.0, 0.05)
  knock(context, pitch * 1.12, 0.025, 0.08)
}

fn knock(context: AudioContext, frequency: F64, delay: F64, loudness: F64) {
  start = context.current_time + delay
  tone = OscillatorNode(context, frequency: frequency, type: :triangle)
  volume = GainNode(context)
  volume.gain.set_value_at_time(loudness, start)
  volume.gain.exponential_ramp_to_value_at_time(0.001, start + 0.06)
  tone.connect(volume)
  volume.connect(context.destination)
  tone.start(start)
  tone.stop(start + 0.06)
}
