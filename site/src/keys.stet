import unicode
import widgets/shortcuts { Command, Listener }

import ./fan { letter }
import ./play

type Key = point_to(Int) | hold | carry_on

var listener = Listener()

pub fn press(event: KeyEvent) {
  // A letter that's still held down from the last pause isn't an answer to this one.
  if event.repeat { return }
  match @listener.press(KeyEvent { ..event, key: meant(event.key, event.code) }, commands()) {
    some(:point_to(place)) => play.point_to(place)
    some(:hold) => play.hold()
    some(:carry_on) => play.carry_on()
    none => {}
  }
}

// A key that types in another alphabet means the letter that's in its place on a US keyboard.
fn meant(typed: Str, code: Str) -> Text {
  match code.strip_prefix("Key") {
    some(place) if typed.chars.any(is_of_another_alphabet) => place.lower_ascii()
    else => typed
  }
}

// This goes by script, since a Hindi or Thai key may type a vowel's mark, which isn't a letter.
fn is_of_another_alphabet(typed: Char) -> Bool {
  is_latin_accent = '\u{300}' <= typed <= '\u{36f}'
  not is_latin_accent and unicode.script(typed) is not :latin | :common | :unknown
}

// The second is Arabic's short i, which has no script of its own.
expect [meant("С", "KeyC"), meant("\u{650}", "KeyA"), meant("ж", "Semicolon")] == ["c", "a", "ж"]

fn commands() -> List<Command<Key>> {
  if play.is_held {
    return [Command { id: Key.carry_on, label: "Carry on", keys: "escape" }]
  }

  if play.game.is_running() {
    return [Command { id: Key.hold, label: "Hold", keys: "escape" }]
  }

  if play.game.phase != :asking { return [] }
  List.filled_by(play.lace.bobbins, place => place).flat_map(ways_to_type)
}

// The letters are painted as capitals, so people type them with Shift and without.
fn ways_to_type(place: Int) -> List<Command<Key>> {
  name = letter(place)
  [name.lower_ascii(), "shift+{name.lower_ascii()}"].map(keys => Command {
    id: Key.point_to(place),
    label: "Bobbin {name}",
    keys,
  })
}
