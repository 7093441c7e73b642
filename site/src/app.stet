import ./design { Design }
import ./lace { Lace }
import ./level { Level }
import ./threads { Dyed, Threads }

view Page() {
  <main class="dark row">
    for level in Level.all {
      <Sample design={Design { level, number: 7 }}/>
    }
  </main>
}

view Sample(design: Design) {
  piece = design.piece()
  lace = Lace(piece.pattern)
  gold = Dyed { thread: piece.gold, from: 0, to: lace.rows.size, dye: :gold }

  <svg
    viewBox="{-lace.width() / 2.0} 0 {lace.width()} {lace.length()}"
    width={lace.width()}
    role="img"
    aria-label="{design.level.title} lace"
  >
    <Threads lace={lace} strands={lace.between(0, lace.rows.size)} dyed={[gold]}/>
  </svg>
}
