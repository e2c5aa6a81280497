// The screen, seen from the front.
import ../drawing/figure { Figure }
import ../rules/picture { Picture }
import ../rules/units
import ../session

pub view ScreenPanel() {
  live seen = picture.on_screen(session.bench)

  <section id="screen" class="panel">
    if @seen is some(seen) {
      <Sketch seen={seen}/>
    } else {
      <span class="blank" class.lit={session.bench.screen() is not none}></span>
    }
    <div>
      <h2>"On the screen"</h2>
      if @seen is some(seen) {
        <span class="badge" class.success={seen.sharpness == :sharp}>{seen.sharpness.label}</span>
        <p>{describe(seen)}</p>
        <small class="note">"A sketch, on 1 cm squares."</small>
      } else if session.bench.screen() is none {
        <p>"Add a screen to see what it would catch."</p>
      } else {
        <p>"It's evenly lit. Put a lens or a small opening in front of it."</p>
      }
    </div>
  </section>
}

fn describe(seen: Picture) -> Text {
  way_up = if seen.height < 0.0 { "Inverted" } else { "Upright" }
  cropping = if seen.falloff.last() == 0.0 { ", but its tip is cut off" } else { "" }
  size = "{way_up}, {units.size(seen.height)} tall{cropping}."
  spread = "Each point is a patch {units.size(seen.blur)} wide."
  match seen.sharpness {
    :sharp => size
    :soft | :blurred => "{size} {spread}"
    :glow => spread
  }
}

// The units are millimeters. The sketch closes in on a small picture, and backs away from a large
// one.
view Sketch(seen: Picture) {
  live side = (seen.height.abs() * 1.2 + seen.blur + 15.0).clamp(30.0, 240.0)
  live left = -@side / 2.0
  live top = @left - (seen.height / 2.0).clamp(-100.0, 100.0)

  <svg viewBox="{@left} {@top} {@side} {@side}" role="img" aria-label="A sketch of the picture">
    // A disc of light spreads as far as a Gaussian whose deviation is a quarter of its width.
    <filter
      id="defocus"
      filterUnits="userSpaceOnUse"
      x={@left}
      y={@top}
      width={@side}
      height={@side}
    >
      <feGaussianBlur stdDeviation={min(seen.blur / 4.0, 30.0)}/>
    </filter>
    <g filter="url(#defocus)" opacity={seen.exposure}><Projection seen={seen}/></g>
    for line in -220..=220 by 10 { <path class="grid" d="M{line} -220v440M-220 {line}h440"/> }
  </svg>
}

view Projection(seen: Picture) {
  // A picture that's far smaller than its blur would vanish, so a disc of light stands in for it.
  live glow = (seen.blur / (seen.height.abs() + seen.blur) - 0.2).clamp(0.0, 0.45)

  <radialGradient id="falloff" gradientUnits="userSpaceOnUse" cx="0" cy="0" r={seen.height.abs()}>
    for i, share in seen.falloff key i {
      <stop offset={F64(i) / F64(seen.falloff.size - 1)} stop-color="white" stop-opacity={share}/>
    }
  </radialGradient>
  <mask id="vignette"><circle r="300" fill="url(#falloff)"/></mask>
  <circle class="glow" cy={-seen.height / 2.0} r={seen.blur / 2.0} opacity={@glow}/>
  <g mask="url(#vignette)">
    <Figure
      is_distant={session.bench.object.is_distant}
      x={0.0}
      y={0.0}
      height={seen.height}
      widest={1000.0}
    />
  </g>
}
