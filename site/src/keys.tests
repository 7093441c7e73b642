import test_tabs { open_tab, wait }

import ./player { heading }

with test_tabs

test "Escape holds the bobbins while the pointer rests on the sound switch" {
  tab = open_tab("/?piece=apprentice-42")
  tab.click("Begin")
  tab.hover("Sound")
  wait(2s)
  tab.press("escape")
  expect heading(tab) == "The bobbins are held."
}
