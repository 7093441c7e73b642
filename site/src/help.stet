import icons { Icon }
import widgets/dialog
import widgets/shortcuts { KeyCaps }

import ./pattern { Turn }
import ./play

pub view Help() {
  var is_open = false

  fn open() {
    play.hold()
    @is_open = true
  }

  <button class="ghost icon" aria-label="How to play" data-tip="How to play" on.click={open()}>
    <Icon name={icons.circle_question_mark}/>
  </button>
  if @is_open {
    <dialog.Dialog class="help" aria-label="Help" on.close={@is_open = false}>
      <h2 tabindex="-1" autofocus>"Two moves make all bobbin lace"</h2>
      <div class="turns">
        <Diagram turn={:cross}><b>"Cross:"</b> " left over right, between two pairs"</Diagram>
        <Diagram turn={:twist}><b>"Twist:"</b> " right over left, within a pair"</Diagram>
      </div>
      <p>
        "Follow the gold bobbin after it turns plain. At each pause, click it or type its letter. "
        <KeyCaps keys="escape"/> " holds the bobbins still."
      </p>
      <p>
        "At the end, the lace is uncovered. A crossing is blamed only if switching threads there "
        "leads to your answer. If several do, the likeliest is a guess, which favors one where "
        "your bobbin went underneath, in a crowd, at speed."
      </p>
      <p>
        "The sample book keeps your newest 100 finished games, to open again, and shows how you’re "
        "doing on first tries. It never leaves this browser."
      </p>
      <button class="primary" on.click={@is_open = false}>"Got it"</button>
    </dialog.Dialog>
  }
}

view Diagram(turn: Turn, children: view()) {
  (under, over) = match turn {
    :cross => ("M20 8V62 M110 8V62 M80 8C80 35 50 35 50 62", "M50 8C50 35 80 35 80 62")
    :twist => (
      "M20 8C20 35 50 35 50 62 M80 8C80 35 110 35 110 62",
      "M50 8C50 35 20 35 20 62 M110 8C110 35 80 35 80 62",
    )
  }

  <figure>
    <svg class="velvet" viewBox="-10 -8 150 86" aria-hidden="true">
      <path d={under}/>
      <path class="edge" d={over}/>
      <path d={over}/>
    </svg>
    <figcaption>children()</figcaption>
  </figure>
}
