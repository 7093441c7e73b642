import widgets/shortcuts { Command, Listener }

import ./fan { letter }
import ./play

type Key = point_to(Int) | hold | carry_on

var listener = Listener()

pub fn press(event: KeyEvent) {
  // A letter that's still held down from the last pause isn't an answer to this one.
  if event.repeat { return }
  match @listener.press(event, commands()) {
    some(:point_to(place)) => play.point_to(place)
    some(:hold) => play.hold()
    some(:carry_on) => play.carry_on()
    none => {}
  }
}

fn commands() -> List<Command<Key>> {
  if play.is_held {
    return [Command { id: Key.carry_on, label: "Carry on", keys: "escape" }]
  }

  if play.game.is_running() {
    return [Command { id: Key.hold, label: "Hold", keys: "escape" }]
  }

  if play.game.phase != :asking { return [] }
  List.filled_by(play.lace.bobbins, place => place).flat_map(ways_to_type)
}

// The letters are painted as capitals, so people type them with Shift and without.
fn ways_to_type(place: Int) -> List<Command<Key>> {
  name = letter(place)
  [name.lower_ascii(), "shift+{name.lower_ascii()}"].map(keys => Command {
    id: Key.point_to(place),
    label: "Bobbin {name}",
    keys,
  })
}
