// The sample book's button, and its pages.
import icons { Icon }
import widgets/dialog
import widgets/list_keys

import ./book { Kept }
import ./play
import ./shelf
import ./standing { Standing }
import ./swatch { Swatch }

// Drawing a hundred laces at once would be slow.
const games_on_page = 12

pub view SampleBook() {
  var is_open = false

  fn open() {
    play.hold()
    shelf.read_again()
    @is_open = true
  }

  <button class="ghost opener" on.click={open()}>
    <Icon name={icons.book_open}/>"Sample book"
  </button>
  if @is_open { <Pages on.close={@is_open = false}/> }
}

view Pages(on.close) {
  var turned_to = 0
  live pages = max(shelf.book.entries.size.ceil_div(games_on_page), 1)

  // Another tab may empty the book while it's open at a later page.
  live page = min(@turned_to, @pages - 1)

  fn turn_to(wanted: Int) {
    if wanted == @page or not (0 <= wanted < @pages) { return }
    @turned_to = wanted
    Window.scroll("leaf", 0, 0)
  }

  fn press(event: KeyEvent) {
    if event.alt or event.ctrl or event.meta { return }
    match list_keys.move_for(event.key, :row) {
      some(:previous) => turn_to(@page - 1)
      some(:next) => turn_to(@page + 1)
      some(:first) => turn_to(0)
      some(:last) => turn_to(@pages - 1)
      else => return
    }

    event.prevent_default()
  }

  fn choose(kept: Kept) {
    play.reopen(kept)
    Window.scroll("html", 0, 0)
    on.close()
  }

  <dialog.Dialog
    class="book"
    aria-label="Your sample book"
    on.close={on.close()}
    on.keydown={press(event)}
  >
    <header>
      <h2>"Your sample book"</h2>
      <button class="ghost icon" aria-label="Close" on.click={on.close()}>
        <Icon name={icons.x}/>
      </button>
    </header>
    <div id="leaf" class="leaf" tabindex="-1" autofocus>
      if shelf.book.unreadable > 0 {
        <p class="unreadable">
          "The book couldn’t read {shelf.book.unreadable.with_noun("saved game", "saved games")}."
        </p>
      }
      if shelf.book.entries.is_empty() {
        <p class="blank velvet">"No lace yet. Finish a piece, and it will be kept here."</p>
      } else {
        <Standing entries={shelf.book.entries}/>
        from = @page * games_on_page
        to = min(from + games_on_page, shelf.book.entries.size)
        <ol class="swatches" start={from + 1}>
          for entry in shelf.book.entries[from..to] {
            <li><Swatch kept={entry.kept} on.choose={choose(entry.kept)}/></li>
          }
        </ol>
      }
      <div class="colophon">
        <p>"The book keeps your newest 100 games, and never leaves this browser."</p>
        if shelf.book.entries.size + shelf.book.unreadable > 0 {
          <button class="ghost" on.click={ask_to_empty()}>"Empty the book"</button>
        }
      </div>
    </div>
    if @pages > 1 {
      <Turner page={@page} pages={@pages} on.turn={turn_to(value)}/>
    }
  </dialog.Dialog>
}

action ask_to_empty() {
  skip if running

  is_sure = await dialog.confirm(
    "Empty the book?",
    detail: "All of its games and figures will go, and can’t be brought back.",
    accept: "Empty it",
    decline: "Keep it",
    is_destructive: true,
  )
  if not is_sure { return }
  shelf.empty()
  Window.focus("leaf")
}

// The buttons aren't `disabled` at the ends, since the one that was pressed would lose the focus.
view Turner(page: Int, pages: Int, on.turn: Int) {
  <nav aria-label="Pages">
    <button class="ghost" aria-disabled={page == 0} on.click={on.turn(page - 1)}>
      <Icon name={icons.arrow_left}/>"Newer"
    </button>
    <span role="status">"Page {page + 1} of {pages}"</span>
    <button class="ghost" aria-disabled={page == pages - 1} on.click={on.turn(page + 1)}>
      "Older"<Icon name={icons.arrow_right}/>
    </button>
  </nav>
}
