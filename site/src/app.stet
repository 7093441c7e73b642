import widgets/dialog
import widgets/toasts
import widgets/tooltips

import ./bobbin { BobbinPaints }
import ./help { Help }
import ./keys
import ./leafing { SampleBook }
import ./level { Level }
import ./play
import ./reviewing { Reviewing }
import ./shelf
import ./sound { SoundSwitch }
import ./working { Working }

// The book is never emptied without asking.
claim before shelf.empty() { dialog.confirm returned true }

view Page() {
  <div class="page dark" on.keydown={keys.press(event)}>
    <BobbinPaints/>
    <header>
      <h1>"Follow the " <em>"Gold"</em> " Bobbin"</h1>
      <Levels/>
      <SampleBook/>
      <SoundSwitch/>
      <Help/>
    </header>
    <main>
      if play.game.phase == :finished { <Reviewing key={play.reopenings}/> } else { <Working/> }
    </main>
    <dialog.ConfirmDialog/>
    <toasts.ToastList/>
    // A tooltip would take the Escape that's meant to hold the bobbins.
    if not play.game.is_running() { <tooltips.Tooltips/> }
  </div>
}

view Levels() {
  <div class="segmented" role="group" aria-label="Level">
    for level in Level.all {
      is_chosen = level == play.design.level
      <button
        aria-pressed={is_chosen}
        data-tip="{level.bobbins} bobbins, {level.pauses} pauses"
        on.click={if not is_chosen { play.start_new(level) }}
      >
        {level.title}
      </button>
    }
  </div>
}
