// The large drawing of the line that's on show.
import ./band { Band, Point }
import ./diagram { Diagram }
import ./notebook
import ./ropes { Ropes, frame_around }
import ./words { say }
import ./spelling { printed_symbol }

// This keeps a short word from being blown up to fill the stage.
const least_frame = Point { x: 380.0, y: 260.0 }

pub view Picture() {
  live weave = notebook.weave
  live diagram = Diagram(@weave, 0.0)
  live inks = List.filled_by(@weave.strands, strand => strand)

  <svg
    class="picture"
    viewBox={frame_around(@diagram, 56.0, least_frame)}
    role="img"
    aria-label={say(:braid_picture(@weave.strands, @weave.word.size))}
  >
    <Ropes diagram={@diagram} inks={@inks}/>
    for at, symbol in @weave.word key at {
      place = @diagram.band.place(F64(at) + 0.5, -0.66)
      <text class="symbol-label" x={place.x} y={place.y}>{printed_symbol(symbol)}</text>
    }
    for strand, ink in @inks key strand {
      <Tag band={@diagram.band} row={strand} ink={ink} name="{strand + 1}"/>
    }
  </svg>
}

// A bead at the start of a strand.
view Tag(band: Band, row: Int, ink: Int, name: Str) {
  live place = band.place(-band.lead(), F64(row))

  <g class="tag ink-{ink}">
    <circle cx={@place.x} cy={@place.y} r="11"/>
    <text x={@place.x} y={@place.y}>{name}</text>
  </g>
}
