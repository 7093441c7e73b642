// Plays the page as a person would, knowing only what it shows.
import test_tabs { BrowserTab, becomes_true, css }

pub const letters: List<Text> = ["A", "B", "C", "D", "E", "F", "G", "H", "I", "J", "K", "L"]

pub fn heading(tab: BrowserTab) -> Text { tab.texts(css("main h2"))[0] }

pub fn numbers_in(text: Str) -> List<F64> {
  text.replace("(", " ").replace(")", " ").split(' ').list().filter_map(word => word.to_float())
}

// The numbers of a bobbin's transform, which are its x, y, angle and scale.
pub fn bobbin_pose(tab: BrowserTab, thread: Int) -> List<F64> {
  numbers_in(
    tab.attribute(css("[data-thread='{thread}'] .bobbin"), "transform") else panic("no pose")
  )
}

// The threads of the bobbins that are drawn, from left to right.
pub fn bobbin_order(tab: BrowserTab) -> List<Int> {
  xs = List.filled_by(tab.count(css(".bobbin")), thread => bobbin_pose(tab, thread)[0])
  List.filled_by(xs.size, thread => thread).sorted_by(thread => xs[thread])
}

pub fn place_of(tab: BrowserTab, thread: Int) -> Int {
  bobbin_order(tab).find(thread) else panic("no such bobbin")
}

pub fn gold_thread(tab: BrowserTab) -> Int {
  for thread in bobbin_order(tab) {
    if tab.count(css("[data-thread='{thread}'] .bobbin[data-dye=gold]")) == 1 { return thread }
  }

  panic("no bobbin is gold")
}

pub fn wait_for_pause(tab: BrowserTab) {
  expect becomes_true(60s, () => tab.count(css(".choice")) > 0)
}

pub fn answer(tab: BrowserTab, letter: Str) {
  wait_for_pause(tab)
  tab.click("Bobbin {letter}")
}
