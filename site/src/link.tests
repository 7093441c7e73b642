import test_tabs { css, open_tab, wait }

import ./player { answer }

test "a code reads back as its design" (design: Design) {
  expect design_of(code_of(design)) == design
}

test "a link opens its piece, until another is started" with test_tabs {
  tab = open_tab("/?piece=virtuoso-42")
  expect tab.texts(css(".cover text")) == ["Virtuoso’s piece no. 42"]
  tab.click("Lacemaker")
  started = tab.texts(css(".cover text"))
  tab.reload()
  expect tab.texts(css(".cover text")) == started
}

test "a damaged link gives an apprentice's piece" with test_tabs {
  code = each("", "virtuoso", "virtuoso-0", "virtuoso-100000", "virtuoso-x", "weaver-3")
  expect open_tab("/?piece={code}").count(css(".bobbin")) == 8
}

test "the review copies a link to its piece" with test_tabs {
  tab = open_tab("/?from=mail&piece=apprentice-42#top")
  tab.set_frame_rate(20)
  tab.click("Begin")
  for _ in 0..3 { answer(tab, "A") }
  wait(1s)
  tab.click("Copy link")
  expect (tab.copied() else "").ends_with("/?piece=apprentice-42")
  expect (tab.copied() else "").starts_with("http")
}
