import test_tabs { css, open_tab, wait }

import ./player { wait_for_pause }

with test_tabs

test "a whole game fits a phone, and can be played by touch" {
  set_time_limit(120s)
  tab = open_tab("/?piece={each("apprentice", "virtuoso")}-42")
  tab.resize(375, 700)
  tab.set_frame_rate(20)
  begin = tab.bounding_box("Begin")
  expect begin.y + begin.height <= 700.0 and not tab.overflows_horizontally(css("html"))
  tab.tap("Begin")
  for _ in 0..tab.count(css(".pause")) {
    wait_for_pause(tab)
    tab.tap("Bobbin E")
  }

  wait(3s)
  expect tab.is_visible(css(".whole-lace")) and not tab.overflows_horizontally(css("html"))
  tab.tap("Watch it again, up to pause 1")
  expect not tab.overflows_horizontally(css("dialog"))
}

test "random use doesn't break the page" {
  set_time_limit(120s)
  tab = open_tab("/")
  tab.run_random_steps(60)
  expect tab.texts(css("h1")) == ["Follow the Gold Bobbin"]
}
