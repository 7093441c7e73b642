import codec
import sha256
import test_tabs { css, open_tab, role, wait }

import ./support/player { answer, name_on_cloth, open_page, play_through }
import ./support/samples { design_named }

test "a code reads back as its design" (design: Design) {
  expect design_of(code_of(design)) == design
}

// All that a player could notice about the piece that a code opens.
fn spelled_out(code: Str) -> Text {
  piece = design_named(code).piece()
  var text = "{piece.pattern.bobbins} bobbins, gold {piece.gold}, pauses {spaced(piece.pauses)}"
  for row in piece.pattern.rows {
    text.add("; {row.turn.name} {spaced(row.lefts)} in {row.millis}")
  }

  text
}

fn spaced(numbers: [Int]) -> Text { numbers.map(number => "{number}").join(" ") }

// Stands for about 200 of a level's pieces, from its first to its last.
fn fingerprint(level: Str) -> Text {
  var text = spelled_out("{level}-99999")
  for number in 1..99_999 by 499 { text.add(spelled_out("{level}-{number}")) }
  codec.hex(sha256.sha256(text)[..8])
}

// People have sent links to these pieces, so if this fails, mend the code and leave the
// fingerprints as they are.
test "links open the pieces that are recorded here" {
  expect spelled_out("lacemaker-42")
    .starts_with("12 bobbins, gold 7, pauses 13 29 48 72; cross 1 5 9 in 500;")
  expect ["apprentice", "lacemaker", "virtuoso"].map(fingerprint)
    == ["911d45d932835978", "9b5b0a063106deb4", "81805f75ce77b458"]
}

test "a link opens its piece, until another is started" with test_tabs {
  tab = open_tab("/?piece=virtuoso-42")
  expect name_on_cloth(tab) == "Virtuoso’s piece no. 42"
  tab.click("Lacemaker")
  started = name_on_cloth(tab)
  tab.reload()
  expect name_on_cloth(tab) == started
}

const apology = "That link doesn’t name a piece, so here’s a new one."

test "a link that was copied with a full stop says that it names no piece" with test_tabs {
  expect open_tab("/?piece=virtuoso-42.").is_visible(apology)
}

test "a damaged link gives an apprentice's piece, and says so" with test_tabs {
  code = each(
    "",
    "virtuoso",
    "Virtuoso-42",
    "virtuoso-0",
    "virtuoso-100000",
    "virtuoso-x",
    "weaver-3",
    "master-3",
    "%E0%A4%A",
  )
  tab = open_tab("/?piece={code}")
  expect tab.count(css(".bobbin")) == 8 and tab.texts(role(:alert)) == [apology]
}

type Mishap = intact | padded | tagged | cut_short(u8) | run_on(u8) | lost_letter(u8) | capital

test "a link opens the piece that it names, and with any damage says that it can't" (
  design: Design,
  mishap: Mishap,
) with test_tabs {
  set_time_limit(120s)
  (level, number) = (design.level, design.number)
  code = "{level.name}-{number}"
  query = match mishap {
    :intact => "piece={code}"
    :padded => "piece={level.name}-0{number}"
    :tagged => "a=b&piece={code}&from=mail#top"
    :cut_short(n) => "piece" + "={code}"[..Int(n) % (level.name.size + 3)]
    :run_on(n) => "piece={code}" + [".", ",", ")", "/", "%20", "%", "-", "00000"][n % 8]
    :lost_letter(n) => {
      at = Int(n) % (level.name.size + 1)
      "piece={code[..at]}{code[at + 1..]}"
    }
    :capital => "piece={level.title}-{number}"
  }

  tab = open_tab("/?{query}")
  if mishap is :intact | :padded | :tagged {
    expect name_on_cloth(tab) == "{level.title}’s piece no. {number}"
      and not tab.is_visible(apology)
  } else {
    expect name_on_cloth(tab).starts_with("Apprentice’s piece") and tab.is_visible(apology)
  }
}

test "an address that's whole, or asks for no piece, gets no apology" with test_tabs {
  (address, name) = each(
    ("/", "Apprentice’s piece"),
    ("/?from=mail", "Apprentice’s piece"),
    ("/?piece=virtuoso-42", "Virtuoso’s piece no. 42"),
    ("/?piece=virtuoso-042", "Virtuoso’s piece no. 42"),
    ("/?piece=virtuoso-42&from=mail", "Virtuoso’s piece no. 42"),
  )
  tab = open_tab(address)
  expect name_on_cloth(tab).starts_with(name) and not tab.is_visible(apology)
}

test "the apology stays until Begin or another level, and never comes back" with test_tabs {
  tab = open_page("/?piece=virtuoso-42.")
  for button in ["Apprentice", "How to play", "Got it"] { tab.click(button) }
  wait(1m)
  expect tab.is_visible(apology)
  leaving = each("Begin", "Lacemaker")
  tab.click(leaving)
  expect not tab.is_visible(apology)
  if leaving == "Begin" {
    answer(tab, "AAA")
    wait(1s)
    tab.click("Same piece again")
  } else {
    tab.click("Apprentice")
  }

  expect tab.is_visible("Begin") and not tab.is_visible(apology)
}

test "the review copies a link to its piece" with test_tabs {
  tab = open_page("/?from=mail&piece=apprentice-42#top")
  play_through(tab, "AAA")
  tab.click("Copy link")
  expect (tab.copied() else "").ends_with("/?piece=apprentice-42")
  expect (tab.copied() else "").starts_with("http")
}
