// Plays the page as a person would, knowing only what it shows. It uses none of the page's code.
import test_tabs { BrowserTab, css, open_tab, wait }

pub const letters: List<Text> = [
  "A", "B", "C", "D", "E", "F", "G", "H", "I", "J", "K", "L", "M", "N", "O", "P",
]

pub fn heading(tab: BrowserTab) -> Text { tab.texts(css("main h2"))[0] }

pub fn numbers_in(text: Str) -> List<F64> {
  text.replace("(", " ").replace(")", " ").split(' ').list().filter_map(word => word.to_float())
}

// The numbers of a bobbin's transform, which are its x, y, angle and scale.
pub fn bobbin_pose(tab: BrowserTab, thread: Int) -> List<F64> {
  numbers_in(
    tab.attribute(css("[data-thread='{thread}'] .bobbin"), "transform") else panic("no pose")
  )
}

// The threads of the bobbins that are drawn, from left to right.
pub fn bobbin_order(tab: BrowserTab) -> List<Int> {
  reordered(tab, List.filled_by(tab.count(css(".bobbin")), thread => thread))
}

// The bobbins lie in a fan, so they go by their angles. Two that are level haven't yet passed.
pub fn reordered(tab: BrowserTab, threads: [Int]) -> List<Int> {
  angles = List.filled_by(threads.size, thread => bobbin_pose(tab, thread)[2])
  threads.sorted_by(thread => -angles[thread])
}

pub fn place_of(tab: BrowserTab, thread: Int) -> Int {
  bobbin_order(tab).find(thread) else panic("no such bobbin")
}

pub fn gold_thread(tab: BrowserTab) -> Int { thread_dyed(tab, "gold") }

pub fn thread_dyed(tab: BrowserTab, dye: Str) -> Int {
  for thread in bobbin_order(tab) {
    if tab.count(css("[data-thread='{thread}'] .bobbin[data-dye={dye}]")) == 1 { return thread }
  }

  panic("no bobbin is {dye}")
}

// The color of this thread's bobbin, which has to be that of the thread that it hangs by.
pub fn bobbin_dye(tab: BrowserTab, thread: Int) -> Text {
  dye = tab.attribute(css("[data-thread='{thread}'] .bobbin"), "data-dye") else panic("no dye")
  expect tab.attribute(css("[data-thread='{thread}'] .leash"), "data-dye") == dye
  dye
}

pub fn wait_for_pause(tab: BrowserTab) {
  for _ in 0..20 {
    if tab.count(css(".choice")) > 0 { return }
    wait(2s)
  }

  panic("the bobbins never paused")
}

pub fn answer(tab: BrowserTab, letter: Str) {
  wait_for_pause(tab)
  tab.click("Bobbin {letter}")
}

// Plays a whole game, and waits until its review takes clicks.
pub fn played(code: Str, answers: [Str]) -> BrowserTab {
  tab = open_tab("/?piece={code}")
  play_through(tab, answers)
  tab
}

pub fn play_through(tab: BrowserTab, answers: [Str]) {
  tab.set_frame_rate(20)
  tab.click("Begin")
  for letter in answers { answer(tab, letter) }
  wait(1s)
}
