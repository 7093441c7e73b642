// The bobbins' letters as buttons, for where the bobbins themselves are too close for a thumb.
import ./fan { letter }
import ./grid { grid_for }
import ./late_tap { TapGuard, too_soon }
import ./play
import ./room { Room, RoomWatcher }

// It's drawn afresh for each pause. It lies over the foot of the window and takes no room in the
// page, so the pillow stays put.
pub view Keypad() {
  var room: Room? = none
  var guard = TapGuard()

  task wait_out_late_taps {
    await sleep(too_soon)
    @guard.end_wait()
  }

  <RoomWatcher room={edit @room}/>

  Room { left, width, height } = @room else return
  grid = grid_for(play.lace.bobbins, width, height) else return

  <div
    class="keypad"
    role="group"
    aria-label="The bobbins’ letters"
    style.left="{left}px"
    style.width="{width}px"
    style.height="{height}px"
    style.grid-template-columns="repeat({grid.columns}, {grid.width}px)"
    style.grid-auto-rows="{grid.height}px"
  >
    for place in 0..play.lace.bobbins {
      // A press that's too soon doesn't take the focus either, or Space would then answer with it.
      <button
        class="plain"
        on.pointerdown={@guard.press()}
        on.mousedown={if not @guard.is_press_in_time { event.prevent_default() }}
        on.click={if @guard.allows(event.click_count) { play.point_to(place) }}
      >
        {letter(place)}
      </button>
    }
  </div>
}
