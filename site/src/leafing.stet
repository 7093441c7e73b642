// The sample book's button, and its pages.
import icons { Icon }
import widgets/dialog

import ./book { Kept }
import ./play
import ./shelf
import ./swatch { Swatch }

pub view SampleBook() {
  var is_open = false

  fn open() {
    play.hold()
    shelf.read_again()
    @is_open = true
  }

  <button class="ghost opener" on.click={open()}>
    <Icon name={icons.book_open}/>"Sample book"
  </button>
  if @is_open { <Pages on.close={@is_open = false}/> }
}

view Pages(on.close) {
  fn choose(kept: Kept) {
    play.reopen(kept)
    Window.scroll("html", 0, 0)
    on.close()
  }

  <dialog.Dialog class="book" aria-label="Your sample book" on.close={on.close()}>
    <header>
      <h2>"Your sample book"</h2>
      <button class="ghost icon" aria-label="Close" on.click={on.close()}>
        <Icon name={icons.x}/>
      </button>
    </header>
    <div class="leaf" tabindex="-1" autofocus>
      if shelf.book.unreadable > 0 {
        <p class="unreadable">
          "The book couldn’t read {shelf.book.unreadable.with_noun("saved game", "saved games")}."
        </p>
      }
      if shelf.book.entries.is_empty() {
        <p class="blank velvet">"No lace yet. Finish a piece, and it will be kept here."</p>
      } else {
        <ol class="swatches">
          for entry in shelf.book.entries { <li><Swatch kept={entry.kept} on.choose={choose(entry.kept)}/></li> }
        </ol>
      }
      <div class="colophon">
        <p>"The book keeps your newest 100 games, and never leaves this browser."</p>
      </div>
    </div>
  </dialog.Dialog>
}
