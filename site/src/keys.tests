import test_tabs { css, role, wait }

import ./support/player { begun, heading, wait_for_pause }

with test_tabs

test "Escape holds the bobbins while the pointer rests on the sound switch" {
  tab = begun("apprentice-42")
  tab.hover("Sound")
  wait(2s)
  tab.press("escape")
  expect heading(tab) == "The bobbins are held."
}

test "one Escape holds and the next carries on, wherever the pointer or the focus rests" {
  set_time_limit(120s)
  tab = begun("apprentice-42")
  wait(1500ms)
  buttons = ["Apprentice", "Lacemaker", "Virtuoso", "Sample book", "Sound", "How to play", "Hold"]
  expect tab.count(css("button")) == buttons.size
  is_pointer = each(true, false)
  for button in buttons {
    if is_pointer { tab.hover(button) } else { tab.focus(button) }
    for expected in ["The bobbins are held.", "Cross, twist, cross…"] {
      wait(500ms)
      tab.press("escape")
      expect heading(tab) == expected
    }
  }

  wait_for_pause(tab)
  tab.hover("Virtuoso")
  wait(500ms)
  expect tab.texts(role(:tooltip)) == ["16 bobbins, 5 pauses"]
}

test "a bobbin's letter can be typed as the capital that's painted under it" {
  tab = begun("apprentice-42")
  wait_for_pause(tab)
  tab.press("shift+c")
  expect tab.texts(css(".pause")) == ["C", "?", "?"]
}
