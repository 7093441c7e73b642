// The figures at the top of the sample book. A line with nothing to count is left out.
import ./book { Entry }
import ./figures { clear_slips, tallies }
import ./level { Level }

pub view Standing(entries: [Entry]) {
  live under = clear_slips(entries, went_under: true)
  live over = clear_slips(entries, went_under: false)

  if entries.all(it => it.kept.is_repeat) { return }
  <section class="standing">
    <h3>"How you’re doing, on first tries"</h3>
    <dl>
      for level in Level.all {
        (last, before) = tallies(entries, level)
        if last.games == 0 { continue }
        <div>
          <dt>{level.title}</dt>
          <dd>"Last {last.games}: {last.right} of {last.asked} right"</dd>
          if before.games > 0 {
            <dd class="muted">
              "The {before.games} before: {before.right} of {before.asked} right"
            </dd>
          }
        </div>
      }
    </dl>
    if @under + @over > 0 {
      <p>"Clear slips: {@under} going under, {@over} going over"</p>
    }
  </section>
}
