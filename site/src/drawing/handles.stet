// The places where the drawing can be taken hold of.
import ../dragging { Pull }
import ../rules/dials { Dial }
import ../rules/frame { axis_y, rail_y }
import ../rules/parts { Object, Part }
import ../rules/units { cm }
import ../session
import ./colors { tint }

// The small handles come last, so that no large one covers them.
pub view Handles() {
  live object = session.bench.object

  if @object.is_distant {
    <rect
      class="target"
      role="presentation"
      y={rail_y - 16.0}
      width="40"
      height="44"
      // A field reports its entry after a finger's press, but before the click.
      on.click={session.select(none)}
    />
  } else {
    <Slide
      dial={:object_position}
      name="Object"
      position={@object.position}
      top={session.scale.y(F64(@object.height))}
    />
  }
  for part in session.bench.parts key part.name() {
    <Slide dial={:position(part.id())} name={part.name()} position={part.position} top={frame.top}/>
  }
  for part in session.bench.parts key part.name() {
    <g class="tint-{tint(part)}">
      if part.diameter() is some(diameter) { <Rims part={part} diameter={diameter}/> }
      if part.focal() is some(focal) {
        <FocalPoint part={part} focal={focal} pull={:left}/>
        <FocalPoint part={part} focal={focal} pull={:right}/>
      }
    </g>
  }
  if not @object.is_distant { <Tip object={@object}/> }
}

view Slide(dial: Dial, name: Str, position: Int, top: F64) {
  <Handle dial={dial} pull={:right} label="{name} position" x={session.scale.x(position)} y={top}>
    <rect class="target column" x="-16" y="-2" width="32" height={rail_y - top + 3.0} rx="7"/>
  </Handle>
}

view Tip(object: Object) {
  live y = axis_y - session.scale.knob_reach(F64(object.height), 12.0)

  <Handle
    dial={:object_height}
    pull={:up}
    label="Object height"
    x={session.scale.x(object.position)}
    y={@y}
  >
    <Knob reading={cm(object.height)}/>
  </Handle>
}

view Rims(part: Part, diameter: Int) {
  live x = session.scale.x(part.position)
  live dial = Dial.diameter(part.id())

  // The knobs sit just outside the hole, but never so far out that one covers the carrier.
  live reach = min(session.scale.knob_reach(F64(diameter) / 2.0, 9.0), 128.0)

  <Handle dial={@dial} pull={:up} label="{part.name()} upper rim" x={@x} y={axis_y - @reach}>
    <Knob reading={cm(diameter)}/>
  </Handle>
  <Handle dial={@dial} pull={:down} label="{part.name()} lower rim" x={@x} y={axis_y + @reach}>
    <Knob reading={cm(diameter)}/>
  </Handle>
}

view Knob(reading: Str) {
  <circle class="target" r="13"/>
  <path class="knob" d="M-4.5-1.5L0-7L4.5-1.5ZM-4.5 1.5L0 7L4.5 1.5Z"/>
  <text class="reading" x="38" y="4">{reading}</text>
}

// If the selected lens's focal point is out of sight, its handle waits at the edge of the drawing.
view FocalPoint(part: Part, focal: Int, pull: Pull) {
  live position = part.position + if pull == :right { focal } else { -focal }
  live is_in_sight = session.scale.shows(@position)
  live x = session.scale.x(@position).clamp(12.0, frame.width - 12.0)
  live side = if pull == :right { -1 } else { 1 }
  live symbol = if pull == :right { "F′" } else { "F" }

  if @is_in_sight or session.selected?.id() == part.id() {
    <Handle
      dial={:focal(part.id())}
      pull={pull}
      label="{part.name()} focal point {@symbol}"
      x={@x}
      y={axis_y}
    >
      <circle class="target" r="13"/>
      if @is_in_sight {
        <circle class="focus" r="5"/>
      } else {
        <path class="focus" d={if @position < 0 { "M4-6L-6 0L4 6Z" } else { "M-4-6L6 0L-4 6Z" }}/>
      }
      // In a telescope two focal points coincide, and each can still be picked up by its letter.
      <g transform="translate({@side * 8} {@side * 19})">
        <circle class="letter-target" r="11"/>
        <text class="symbol" y="5">{@symbol}</text>
      </g>
      <text class="reading" x={@x.clamp(45.0, frame.width - 45.0) - @x} y="-34">
        "f = {cm(focal)}"
      </text>
    </Handle>
  }
}

// Where a dial has two handles, Tab stops only at the one that moves as the arrow keys point.
view Handle(dial: Dial, pull: Pull, label: Str, x: F64, y: F64, children: view()) {
  reading = dial.reading(session.bench) else return
  (low, high) = dial.limits(session.bench)

  <g
    class="handle pull-{pull.name}"
    class.selected={session.selected?.id() == dial.owner()}
    class.held={dragging.held == dial}
    transform="translate({x} {y})"
    role="slider"
    tabindex={if pull is :right | :up { 0 } else { -1 }}
    aria-label={label}
    aria-valuemin={low}
    aria-valuemax={high}
    aria-valuenow={reading}
    aria-valuetext={cm(reading)}
    on.focus={session.select(dial.owner())}
    on.keydown={dragging.press_key(dial, pull, event)}
    on.pointerdown={dragging.grab(dial, pull, event)}
    on.pointermove={}
    // Browsers ignore touch-action inside an <svg>, and the rest of the drawing has to scroll.
    on.touchstart.prevent={}
  >
    children()
  </g>
}
