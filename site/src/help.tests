import test_tabs { css, open_tab, wait }

import ./player { heading, wait_for_pause }

test "the game waits while the help is read" with test_tabs {
  tab = open_tab("/")
  tab.click("Begin")
  tab.click("How to play")
  wait(1m)
  tab.press("escape")
  expect heading(tab) == "The bobbins are held."
  tab.click("Carry on")
  wait_for_pause(tab)
  tab.click("How to play")
  tab.press("a")
  tab.click("Got it")
  expect tab.texts(css(".pause")) == ["?", "?", "?"]
}
