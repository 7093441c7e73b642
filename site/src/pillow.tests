// A bobbin, the letter below it, its outline, its key and its thread all have to agree.
import test_tabs { BrowserTab, css }

import ./support/player {
  answer, begun, bobbin_order, bobbin_pose, letters, numbers_of, open_piece, wait_for_pause,
}
import ./support/watching { Stroke, strokes, trace_lace }

with test_tabs

// Where the browser has laid out the middle of each match, from the left of the window.
fn middles(tab: BrowserTab, target: Str) -> List<F64> {
  tab.bounding_boxes(target).map(box => box.x + box.width / 2.0).sorted()
}

// Moves the pointer to this thread's bobbin, this far down from its head.
fn point_at_bobbin(tab: BrowserTab, thread: Int, down: F64) {
  pose = bobbin_pose(tab, thread)
  angle = pose[2].to_radians()
  tab.point_at(css(".pillow"), pose[0] - down * angle.sin(), pose[1] + down * angle.cos())
}

test "each painted letter is nearest to its own bobbin, from A at the left" {
  set_time_limit(120s)
  tab = open_piece("{each("apprentice", "lacemaker", "virtuoso")}-42")
  beads = middles(tab, css(".bead.large"))
  expect tab.count(css(".letter")) == beads.size
  for place, bead in beads {
    [painted] = middles(tab, css(".letter", text: letters[place])) else { panic("painted twice") }
    expect beads.min_by(other => (other - painted).abs()) == bead
  }
}

test "the pointer answers with the bobbin that it's on" {
  set_time_limit(120s)
  tab = begun("{each("apprentice", "lacemaker", "virtuoso")}-42")
  wait_for_pause(tab)
  for place, thread in bobbin_order(tab) {
    // These are its head and its beads.
    for down in [5.0, 212.0] {
      point_at_bobbin(tab, thread, down)
      expect tab.name_of(css(".choice:hover")) == "Bobbin {letters[place]}"
    }
  }

  for pause, place in [0, tab.count(css(".bobbin")) - 2] {
    wait_for_pause(tab)
    thread = bobbin_order(tab)[place]
    point_at_bobbin(tab, thread, 45.0)
    tab.pointer_down()
    tab.pointer_up()
    expect tab.texts(css(".pause"))[pause] == letters[place]
    expect numbers_of(tab, ".chosen", "transform") == bobbin_pose(tab, thread)
  }
}

test "all sixteen letters answer as themselves, in either case or by click" {
  set_time_limit(120s)
  tab = begun("virtuoso-42")
  first = 4 * each(0..4)
  way = each("small", "capital", "click")
  for name in letters[first..first + 4] {
    wait_for_pause(tab)
    match way {
      "small" => tab.press(name.lower_ascii())
      "capital" => tab.press("shift+{name.lower_ascii()}")
      else => tab.click("Bobbin {name}")
    }
  }

  expect tab.texts(css(".pause"))[..4] == letters[first..first + 4]
}

test "a letter that's still held down doesn't answer the next pause" {
  tab = begun("apprentice-42")
  wait_for_pause(tab)
  tab.key_down("c")
  wait_for_pause(tab)
  tab.key_repeat("c")
  expect tab.texts(css(".pause")) == ["C", "?", "?"]
  tab.key_up("c")
  tab.press("c")
  expect tab.texts(css(".pause")) == ["C", "C", "?"]
}

fn undyed(curves: [Stroke]) -> List<Stroke> {
  curves.map(it => Stroke { ..it, dye: "plain" }).sorted_by(it => it.top)
}

// Where the thread that runs to this bobbin's head leaves the lace, in the lace's own units.
fn leash_top(tab: BrowserTab, thread: Int) -> F64 {
  leash = numbers_of(tab, "[data-thread='{thread}'] .leash", "d")
  expect leash[2..] == bobbin_pose(tab, thread)[..2]
  scale = numbers_of(tab, ".pillow > g:first-child", "transform")[2]
  leash[0] / scale
}

test "at a pause, the bobbins hang by their own threads from the lace that's later uncovered" {
  tab = begun("apprentice-42")
  wait_for_pause(tab)
  newest = strokes(tab, ".pillow .threads:nth-child(2)")
  tops = List.filled_by(8, thread => leash_top(tab, thread))
  answer(tab, "AAA")

  // This piece first pauses after ten rows, of which nine are in view.
  finished = trace_lace(tab)
  expect undyed(newest) == undyed(finished[1..10].flat_map(row => row))
  for thread, top in tops { expect top.is_near(finished[9][thread].bottom.0, 0.1) }
}
