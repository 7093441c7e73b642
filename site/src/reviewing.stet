// The screen that follows a game.
import icons { Icon }

import ./copying
import ./finished { FinishedLace, Legend, Loupe }
import ./play
import ./replay { Replay }
import ./review { Finding, review }
import ./uncovered { Uncovered, uncover }
import ./wording

pub view Reviewing() {
  live findings = review(play.game.piece, play.game.answers)
  live uncovered = uncover(play.game.piece, play.lace, @findings)

  // The buttons wait a moment, or a double click on the last bobbin could throw the review away.
  var is_ready = false

  task get_ready {
    await sleep(700ms)
    @is_ready = true
  }

  <Summary findings={@findings} is_ready={@is_ready}/>
  if play.is_unsaved {
    <p class="unsaved" role="alert">
      "This game wasn’t saved in your sample book. The browser’s storage may be full or turned off."
    </p>
  }
  <FinishedLace uncovered={@uncovered} findings={@findings}/>
  <Legend/>
  <ol class="findings" inert={not @is_ready}>
    for finding in @findings { <FindingCard uncovered={@uncovered} finding={finding}/> }
  </ol>
}

view Summary(findings: [Finding], is_ready: Bool) {
  right = findings.count(it => it.is_right())
  crossings = play.piece.pattern.rows.sum(row => row.lefts.size)
  level = play.design.level

  <div class="summary">
    <div class="headline" tabindex="-1" autofocus>
      <h2>{wording.headline(findings)}</h2>
      <p>
        "{right} of {findings.size} right · {crossings} crossings · piece no. {play.design.number}"
      </p>
    </div>
    <div class="row" inert={not is_ready}>
      <button
        class="ghost"
        aria-busy={copying.copy_link.running}
        on.click={copying.copy_link(play.design)}
      >
        "Copy link"
      </button>
      <button class="ghost" on.click={play.repeat_piece()}>"Same piece again"</button>
      if right == findings.size and level.harder() is some(harder) {
        <button class="ghost" on.click={play.start_new(level)}>"New piece"</button>
        <button class="primary" on.click={play.start_new(harder)}>
          "Move up to {harder.title}"
        </button>
      } else {
        <button class="primary" on.click={play.start_new(level)}>"New piece"</button>
      }
    </div>
  </div>
}

view FindingCard(uncovered: Uncovered, finding: Finding) {
  var is_replaying = false

  <li class="finding" class.right={finding.is_right()}>
    <div class="top">
      <Loupe uncovered={uncovered} finding={finding}/>
      <h3><small>"Pause {finding.pause + 1} "</small>{wording.title(finding)}</h3>
    </div>
    <p class="outcome">{wording.outcome(finding)}</p>
    if wording.explanation(finding, play.piece.pattern) is some(why) { <p class="why">{why}</p> }
    <button
      class="link"
      aria-label="Watch it again, up to pause {finding.pause + 1}"
      on.click={@is_replaying = true}
    >
      <Icon name={icons.play}/>"Watch it again"
    </button>
    if @is_replaying {
      <Replay
        piece={play.piece}
        uncovered={uncovered}
        finding={finding}
        on.close={@is_replaying = false}
      />
    }
  </li>
}
