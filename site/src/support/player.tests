// Plays the page as a person would, knowing only what it shows. It uses none of the page's code.
import test_tabs { BrowserTab, becomes_true, css, open_blank_tab, wait }

pub const letters: List<Text> = [
  "A", "B", "C", "D", "E", "F", "G", "H", "I", "J", "K", "L", "M", "N", "O", "P",
]

pub fn heading(tab: BrowserTab) -> Text { tab.texts(css("main h2"))[0] }

// The name on the pillow's cloth, as in "Virtuoso’s piece no. 42".
pub fn name_on_cloth(tab: BrowserTab) -> Text {
  [name] = tab.texts(css(".cover text")) else { panic("there isn't just one cloth") }
  name
}

// The same as a link would give it, as in "virtuoso-42".
pub fn code_on_cloth(tab: BrowserTab) -> Text {
  (title, some(number)) = name_on_cloth(tab).cut_text("’s piece no. ") else { panic("no name") }
  "{title.lower_ascii()}-{number}"
}

// The numbers in an attribute of the element that this selector matches.
pub fn numbers_of(tab: BrowserTab, selector: Str, attribute: Str) -> List<F64> {
  numbers_in(tab.attribute(css(selector), attribute) else panic("{selector} has no {attribute}"))
}

pub fn center_of(tab: BrowserTab, circle: Str) -> (F64, F64) {
  (numbers_of(tab, circle, "cx")[0], numbers_of(tab, circle, "cy")[0])
}

pub fn numbers_in(text: Str) -> List<F64> {
  text.replace("(", " ").replace(")", " ").split(' ').list().filter_map(word => word.to_float())
}

// The numbers of a bobbin's transform, which are its x, y, angle and scale.
pub fn bobbin_pose(tab: BrowserTab, thread: Int) -> List<F64> {
  numbers_of(tab, "[data-thread='{thread}'] .bobbin", "transform")
}

// The threads of the bobbins that are drawn, from left to right.
pub fn bobbin_order(tab: BrowserTab) -> List<Int> {
  reordered(tab, List.filled_by(tab.count(css(".bobbin")), thread => thread))
}

// The bobbins lie in a fan, so they go by their angles. Two that are level haven't yet passed.
pub fn reordered(tab: BrowserTab, threads: [Int]) -> List<Int> {
  angles = List.filled_by(threads.size, thread => bobbin_pose(tab, thread)[2])
  threads.sorted_by(thread => -angles[thread])
}

pub fn place_of(tab: BrowserTab, thread: Int) -> Int {
  bobbin_order(tab).find(thread) else panic("no such bobbin")
}

pub fn gold_thread(tab: BrowserTab) -> Int { thread_dyed(tab, "gold") }

pub fn thread_dyed(tab: BrowserTab, dye: Str) -> Int {
  for thread in bobbin_order(tab) {
    if tab.count(css("[data-thread='{thread}'] .bobbin[data-dye={dye}]")) == 1 { return thread }
  }

  panic("no bobbin is {dye}")
}

// The color of this thread's bobbin, which has to be that of the thread that it hangs by.
pub fn bobbin_dye(tab: BrowserTab, thread: Int) -> Text {
  dye = tab.attribute(css("[data-thread='{thread}'] .bobbin"), "data-dye") else panic("no dye")
  expect tab.attribute(css("[data-thread='{thread}'] .leash"), "data-dye") == dye
  dye
}

// Opens the page at 20 frames a second, which makes a game quick to test. A test that needs every
// frame uses `open_tab`. If the window is short, the page opens scrolled down to Begin.
pub fn open_page(address: Str, window: (Int, Int)? = none, has_touch: Bool = false) -> BrowserTab {
  tab = open_blank_tab()
  if has_touch { tab.add_touch_screen() }
  if window is some((width, height)) { tab.resize(width, height) }
  tab.visit(address)
  tab.set_frame_rate(20)
  tab
}

// `code` names a piece, as in "apprentice-42".
pub fn open_piece(code: Str, window: (Int, Int)? = none, has_touch: Bool = false) -> BrowserTab {
  open_page("/?piece={code}", window: window, has_touch: has_touch)
}

// Opens a piece, and presses Begin.
pub fn begun(code: Str) -> BrowserTab {
  tab = open_piece(code)
  tab.click("Begin")
  tab
}

// Opens a piece, and plays it through to its review.
pub fn played(code: Str, answers: Str) -> BrowserTab {
  tab = open_piece(code)
  play_through(tab, answers)
  tab
}

// Plays the piece that's waiting for Begin, and waits until its review takes clicks.
pub fn play_through(tab: BrowserTab, answers: Str) {
  tab.click("Begin")
  answer(tab, answers)
  wait(1s)
}

// Clicks a bobbin at each of the next pauses. Tests write their answers as one letter for each
// pause, as in "HDD".
pub fn answer(tab: BrowserTab, answers: Str) {
  for letter in letters_in(answers) {
    wait_for_pause(tab)
    tab.click("Bobbin {letter}")
  }
}

pub fn letters_in(answers: Str) -> List<Text> { answers.bytes.map(byte => "{Char(byte)}") }

pub fn is_at_pause(tab: BrowserTab) -> Bool { tab.count(css(".choice")) > 0 }

// This is the usual wait, since it's quick. It returns up to 2 s after the pause has come.
pub fn wait_for_pause(tab: BrowserTab) {
  for _ in 0..20 {
    if is_at_pause(tab) { return }
    wait(2s)
  }

  panic("the bobbins never paused")
}

// This returns in the very frame in which the pause comes. It's slower, so use it only to time
// something from that moment.
pub fn wait_for_start_of_pause(tab: BrowserTab) { expect becomes_true(20s, () => is_at_pause(tab)) }
