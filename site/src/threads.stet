import ./dye { Dye, Dyed, dye_of }
import ./lace { Lace }
import ./pattern { Layer }
import ./strands { Strand }

// Draws the first `share` of each strand. Those that go over are drawn last, on a dark edge.
pub view Threads(lace: Lace, strands: [Strand], dyed: [Dyed], share: F64 = 1.0) {
  <g class="threads">
    for layer in Layer.all {
      for dye in Dye.all {
        chosen = strands.filter(strand => strand.layer == layer and dye_of(strand, dyed) == dye)
        if chosen.is_empty() { continue }
        outline = chosen.map(strand => lace.curve(strand).first(share).path()).join(" ")
        if layer == :over { <path class="edge" d={outline}/> }
        <path data-layer={layer.name} data-dye={dye.name} d={outline}/>
      }
    }
  </g>
}
