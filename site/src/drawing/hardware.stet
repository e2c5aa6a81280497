// The rail, and the solid things that stand on it.
import ../rules/frame { axis_y, bottom, rail_y, top }
import ../rules/parts { Object, Part }
import ../session
import ./colors { tint }
import ./figure { Figure }

pub view Ruler() {
  live length = session.bench.rail.length

  <g class="ruler" aria-hidden="true">
    <rect x="40" y={rail_y} width={frame.width - 80.0} height="26" rx="4"/>
    for centimeter in 0..=@length / 10 {
      x = session.scale.x(centimeter * 10)
      <path d="M{x} {rail_y}v{if centimeter % 5 == 0 { 8 } else { 4 }}"/>
      if centimeter % 10 == 0 { <text x={x} y={rail_y + 20.0}>"{centimeter}"</text> }
    }
    for spot in session.advice?.spots else [] {
      <circle class="spot screen-only" cx={session.scale.x(spot)} cy={rail_y + 6.0} r="4"/>
    }
  </g>
}

pub view ObjectBody(object: Object) {
  if object.is_distant {
    <Figure is_distant={true} x={20.0} y={rail_y + 26.0} height={38.0}/>
  } else {
    x = session.scale.x(object.position)
    <path class="post" d="M{x} {axis_y + 2.0}V{bottom}M{x - 10.0} {axis_y + 2.0}h20"/>
    <Figure is_distant={false} x={x} y={axis_y} height={session.scale.rise(F64(object.height))}/>
    <Carrier x={x} mark=""/>
  }
}

pub view PartBody(part: Part) {
  live x = session.scale.x(part.position)

  <g class="tint-{tint(part)}" class.limiting={session.limit?.is_set_by(part) else false}>
    match part.shape {
      :lens(focal, diameter) => {
        <path class="glass" d={glass_outline(@x, focal, radius_of(diameter))}/>
        <Plate x={@x} radius={radius_of(diameter)} thickness={4.0}/>
      }
      :opening(diameter) => <Plate x={@x} radius={radius_of(diameter)} thickness={7.0}/>
      :screen => <rect class="screen" x={@x} y={top} width="7" height={bottom - top} rx="1"/>
    }
    <Carrier x={@x} mark={part.id().mark()}/>
  </g>
}

fn radius_of(diameter: Int) -> F64 { session.scale.rise(F64(diameter) / 2.0) }

// A stronger lens is drawn more curved, though it's treated as having no thickness.
fn glass_outline(x: F64, focal: Int, radius: F64) -> Text {
  sag = (radius / F64(focal.abs()).sqrt() * 1.2).clamp(3.0, 12.0)
  (edge, curve) = if focal > 0 { (1.0, 2.0 * sag) } else { (sag + 2.0, 1.0 - sag) }
  (upper, lower) = (axis_y - radius, axis_y + radius)
  "M{x + edge} {upper}Q{x + curve} {axis_y} {x + edge} {lower}"
    + "H{x - edge}Q{x - curve} {axis_y} {x - edge} {upper}Z"
}

view Plate(x: F64, radius: F64, thickness: F64) {
  <path
    class="plate"
    stroke-width={thickness}
    d="M{x} {top}V{axis_y - radius}M{x} {axis_y + radius}V{bottom}"
  />
}

view Carrier(x: F64, mark: Str) {
  <g class="carrier" transform="translate({x} {rail_y})">
    <path d="M-10-20H10Q13-20 13-17V-1H5L0 5L-5-1H-13V-17Q-13-20-10-20Z"/>
    <text y="-6">{mark}</text>
  </g>
}
