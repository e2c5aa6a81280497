// Draws the places where the drawing can be taken hold of.
import ../dragging
import ../rules/frame { rail_y }
import ../rules/parts { Part }
import ../rules/reach { Handle }
import ../rules/units { cm }
import ../session
import ./colors { tint }

pub view Handles() {
  if session.bench.object.is_distant {
    <rect
      class="target"
      role="presentation"
      y={rail_y - 16.0}
      width="40"
      height="44"
      // A field reports its entry after a finger's press, but before the click.
      on.click={session.select(none)}
    />
  }
  for handle in session.handles key handle.id() { <Slider handle={handle}/> }
}

// Where a dial has two handles, Tab stops only at the one that moves as the arrow keys point.
view Slider(handle: Handle) {
  (dial, pull) = (handle.dial, handle.pull)
  reading = dial.reading(session.bench) else return
  (low, high) = dial.limits(session.bench)

  <g
    id="handle-{handle.id()}"
    // The cursor is for the handle that a press would take, which may be under this one.
    class="handle pull-{(dragging.aimed?.pull else pull).name}"
    class.aimed={dragging.aimed == handle}
    class.selected={session.selected?.id() == dial.owner()}
    class.held={dragging.held == dial}
    transform="translate({handle.x} {handle.y})"
    role="slider"
    tabindex={if pull is :right | :up { 0 } else { -1 }}
    aria-label={handle.label()}
    aria-valuemin={low}
    aria-valuemax={high}
    aria-valuenow={reading}
    aria-valuetext={cm(reading)}
    on.focus={session.select(dial.owner())}
    on.keydown={dragging.press_key(dial, pull, event)}
    on.pointerdown={dragging.grab(handle, event)}
    // With this too, the handle keeps the pointer wherever that goes. The drawing hears the moves.
    on.pointermove={}
    // Browsers ignore touch-action inside an <svg>, and the rest of the drawing has to scroll.
    on.touchstart.prevent={}
  >
    match dial {
      :object_position | :position(_) => <Column handle={handle}/>
      :focal(id) => if session.bench.part(id) is some(lens) {
        <FocalPoint handle={handle} lens={lens} reading={cm(reading)}/>
      }
      else => <Knob reading={cm(reading)}/>
    }
  </g>
}

view Column(handle: Handle) {
  (top, bottom) = handle.column_span()

  <rect
    class="target column"
    x={-reach.of_column}
    y={top - handle.y}
    width={2.0 * reach.of_column}
    height={bottom - top}
    rx="7"
  />
}

view Knob(reading: Str) {
  <circle class="target" r={reach.of_dot}/>
  <path class="knob" d="M-4.5-1.5L0-7L4.5-1.5ZM-4.5 1.5L0 7L4.5 1.5Z"/>
  <text class="reading" x="38" y="4">{reading}</text>
}

view FocalPoint(handle: Handle, lens: Part, reading: Str) {
  position = reach.focal_position(lens, handle.pull) else return
  (across, down) = handle.letter_offset()

  <g class="tint-{tint(lens)}">
    <circle class="target" r={reach.of_dot}/>
    if session.scale.shows(position) {
      <circle class="focus" r="5"/>
    } else {
      <path class="focus" d={if position < 0 { "M4-6L-6 0L4 6Z" } else { "M-4-6L6 0L-4 6Z" }}/>
    }
    <g transform="translate({across} {down})">
      <circle class="letter-target" r={reach.of_letter}/>
      <text class="symbol" y="5">{handle.symbol()}</text>
    </g>
    <text class="reading" x={handle.x.clamp(45.0, frame.width - 45.0) - handle.x} y="-34">
      "f = {reading}"
    </text>
  </g>
}
