// The large drawing of the line that's on show.
import browser
import icons { Icon }
import extra/zoomable { Zoom, Zoomable }
import ./band { Band, Point }
import ./diagram { Diagram }
import ./framing { Framing, Side }
import ./joining
import ./linking { is_between }
import ./notebook
import ./ropes { Ropes, bounds_around, path_through }
import ./selection
import ./spelling { loop_name, printed_symbol }
import ./words { say }

// This keeps a short word from being blown up to fill the stage.
const least_frame = Point { x: 380.0, y: 260.0 }

pub view Picture() {
  // In pixels. This is a guess, until the frame has been measured.
  var frame = Point { x: 600.0, y: 480.0 }
  var zoom = Zoom()

  // A selection that was made in the drawing is already where the student is looking.
  var picked_here = List<Int>()

  // The frame zooms at two quick clicks even if they're a little apart, as two crossings may be. So
  // a pick of another crossing than the last puts back the zoom from when the pointer went down.
  var last_picked: Int? = none
  var zoom_at_press: Zoom? = none

  live diagram = Diagram(notebook.weave, joining.bend)

  // Around the ring, a label may be beside a strand, where it needs more room than above one.
  live label_row = -0.55 - 0.2 * joining.bend
  live labels =
    List.filled_by(@diagram.crossings.size, at => @diagram.band.place(F64(at) + 0.5, @label_row))
  live bounds = bounds_around(@diagram.points() + @labels, 28.0, least_frame)
  live framing = Framing(@bounds, @frame, not joining.is_joined and joining.bend == 0.0)

  // From one braid that's shown whole to another, the student's own zoom is left alone.
  live long_braid = if @framing.is_long {
    (notebook.weave.word, @bounds, @framing.fit())
  } else {
    none
  }

  task start_readable {
    restart on @long_braid
    @zoom = @framing.opening()
    show_crossing(selection.positions.first() else 0)
  }

  // The frame may shrink just after a rewrite, if that adds a row to the strip.
  task follow_the_selection {
    restart on selection.positions, @frame
    if selection.positions == @picked_here { return }
    @picked_here = []
    if selection.positions.first() is some(first) { show_crossing(first) }
  }

  fn show_crossing(at: Int) {
    crossing = @diagram.crossings.get(at) else return
    @zoom = @framing.bring_into_view(@zoom, crossing)
  }

  fn note_pick(at: Int) {
    if @zoom_at_press.take() is some(zoom) and at != @last_picked { @zoom = zoom }
    @last_picked = at
    @picked_here = selection.positions
  }

  fn measure(element: HTMLElement) {
    size = element.get_bounding_client_rect()
    @frame = Point { x: max(size.width, 1.0), y: max(size.height, 1.0) }
  }

  <div
    class="viewport"
    tabindex="-1"
    on.mount={ResizeObserver(_ => measure(element)).observe(element)}
    on.pointerdown={@zoom_at_press = @zoom}
  >
    <Zoomable label={say(:drawing)} zoom={edit @zoom} fills={true} most={@framing.most_zoom()}>
      <Drawing diagram={@diagram} labels={@labels} framing={@framing} on.pick={note_pick(value)}/>
    </Zoomable>
    for side in Side.all {
      if @framing.has_more(@zoom, side) {
        <More side={side} on.pan={@zoom = @framing.pan(@zoom, side)}/>
      }
    }
  </div>
}

// The drawing fades out at that side, under an arrow.
view More(side: Side, on.pan) {
  <div class="more {side.name}">
    <button
      class="icon small"
      aria-label={say(if side == :left { :more_left } else { :more_right })}
      on.click={on.pan()}
    >
      <Icon name={if side == :left { icons.chevron_left } else { icons.chevron_right }}/>
    </button>
  </div>
}

view Drawing(diagram: Diagram, labels: [Point], framing: Framing, on.pick: Int) {
  live weave = notebook.weave
  live description = if joining.is_joined {
    say(:ring_picture(joining.closure.loops.size, @weave.word.size))
  } else {
    say(:braid_picture(@weave.strands, @weave.word.size))
  }

  <svg
    class="picture"
    viewBox={framing.bounds.view_box()}
    font-size={framing.label_size}
    role="img"
    aria-label={@description}
  >
    for at in selection.positions {
      <circle class="glow" cx={diagram.crossings[at].x} cy={diagram.crossings[at].y} r="30"/>
    }
    <Ropes
      diagram={diagram}
      inks={joining.inks}
      only={joining.spotlight.map(pair => (pair.first, pair.second))}
    />
    <path class="arrows" d={path_through(diagram.arrows)}/>
    for at, symbol in @weave.word key at {
      <text
        class="symbol-label"
        class.lit={selection.positions.has(at)}
        x={labels[at].x}
        y={labels[at].y}
      >
        {printed_symbol(symbol)}
      </text>
    }
    <Signs crossings={diagram.crossings}/>
    for strand, ink in joining.inks key strand {
      <Tag band={diagram.band} strand={strand} ink={ink}/>
    }
    for at, place in diagram.crossings key at {
      <circle
        class="target"
        role="presentation"
        cx={place.x}
        cy={place.y}
        r="26"
        on.click={
          selection.tap(at, event.shift)
          on.pick(at)
        }
      />
    }
  </svg>
}

// Marks the crossings that count toward the linking number in the spotlight.
view Signs(crossings: [Point]) {
  pair = joining.spotlight else return

  for at, crossing in notebook.weave.crossings key at {
    if not is_between(crossing, joining.closure.loop_of, pair.first, pair.second) { continue }
    place = crossings[at]
    <g class="sign">
      <circle class="ring" cx={place.x} cy={place.y} r="23"/>
      <circle cx={place.x + 17.0} cy={place.y - 17.0} r="9"/>
      <text x={place.x + 17.0} y={place.y - 17.0}>
        if crossing.symbol.is_inverse { "−" } else { "+" }
      </text>
    </g>
  }
}

// A bead at the start of a strand, with its number or its loop's letter.
view Tag(band: Band, strand: Int, ink: Int) {
  live place = band.place(-band.lead(), F64(strand))

  <g class="tag ink-{ink}">
    <circle cx={@place.x} cy={@place.y} r="10"/>
    <text x={@place.x} y={@place.y}>
      if joining.is_joined { {loop_name(ink)} } else { {strand + 1} }
    </text>
  </g>
}
