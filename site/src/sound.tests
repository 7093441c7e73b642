import test_tabs { open_tab }

import ./support/player { answer, heading }

test "sound is off until it's asked for, and then stays on" with test_tabs {
  set_time_limit(120s)
  tab = open_tab("/")
  expect tab.attribute("Sound", "aria-pressed") == "false"
  tab.click("Sound")
  tab.reload()
  expect tab.attribute("Sound", "aria-pressed") == "true"
  tab.click("Begin")
  answer(tab, "A")
  expect heading(tab) == "Keep your eye on A."
}
