// The screen, seen from the front.
import ../drawing/figure { Figure }
import ../rules/picture { Picture }
import ../rules/units
import ../session

pub view ScreenPanel() {
  live seen = picture.on_screen(session.bench)

  <section id="screen" class="panel">
    if @seen is some(seen) {
      <Sketch seen={seen}/>
    } else {
      <span class="blank" class.lit={session.bench.screen() is not none}></span>
    }
    <div>
      <h2>"On the screen"</h2>
      if @seen is some(seen) {
        <span class="badge" class.success={seen.sharpness == :sharp}>{seen.sharpness.label}</span>
        <p>{describe(seen)}</p>
        <small class="note">"A sketch, on 1 cm squares."</small>
      } else if session.bench.screen() is none {
        <p>"Add a screen to see what it would catch."</p>
      } else {
        <p>"It's evenly lit. Put a lens or a small opening in front of it."</p>
      }
    </div>
  </section>
}

fn describe(seen: Picture) -> Text {
  size = "{seen.caption()}{cropping(seen.lit_share)}"
  spread = "Each point is a patch {units.size(seen.blur)} wide."
  match seen.sharpness {
    :sharp => size
    :soft | :blurred => "{size} {spread}"
    :glow => spread
  }
}

// The sentence that follows the size, with its leading space. A whole picture has none.
fn cropping(lit_share: F64) -> Text {
  if lit_share == 1.0 { return "" }
  percent = (lit_share * 100.0).round().to_int_clamped(0, 99)
  if percent == 0 { return " Under 1% of the object shows." }
  " Only the lowest {percent}% of the object shows."
}

// The units are millimeters. The sketch closes in on a small picture, and backs away from a large
// one, though not far for the sake of its blur.
view Sketch(seen: Picture) {
  live framed = seen.height.abs() * 1.2
  live side = max(@framed, (@framed + seen.blur + 15.0).clamp(30.0, 240.0))
  live left = -@side / 2.0
  live top = @left - seen.height / 2.0

  <svg viewBox="{@left} {@top} {@side} {@side}" role="img" aria-label="A sketch of the picture">
    // A disc of light spreads as far as a Gaussian whose deviation is a quarter of its width.
    <filter
      id="defocus"
      filterUnits="userSpaceOnUse"
      x={@left}
      y={@top}
      width={@side}
      height={@side}
    >
      <feGaussianBlur stdDeviation={min(seen.blur / 4.0, max(30.0, @side / 8.0))}/>
    </filter>
    <g filter="url(#defocus)" opacity={seen.exposure}><Projection seen={seen}/></g>
    <pattern id="squares" patternUnits="userSpaceOnUse" x="-5" y="-5" width="10" height="10">
      <path class="grid" d="M5 0v10M0 5h10" stroke-width={min(@side, 240.0) / 180.0}/>
    </pattern>
    <rect x={@left} y={@top} width={@side} height={@side} fill="url(#squares)"/>
  </svg>
}

view Projection(seen: Picture) {
  // A picture that's far smaller than its blur would vanish, so a disc of light stands in for it.
  live glow = (seen.blur / (seen.height.abs() + seen.blur) - 0.2).clamp(0.0, 0.45)

  <radialGradient id="falloff" gradientUnits="userSpaceOnUse" cx="0" cy="0" r={seen.height.abs()}>
    for i, share in seen.falloff key i {
      <stop offset={F64(i) / F64(seen.falloff.size - 1)} stop-color="white" stop-opacity={share}/>
    }
  </radialGradient>
  <mask id="vignette"><circle r={seen.height.abs()} fill="url(#falloff)"/></mask>
  <circle class="glow" cy={-seen.height / 2.0} r={seen.blur / 2.0} opacity={@glow}/>

  // The whole object is drawn, and the mask leaves only what's lit.
  <g mask="url(#vignette)">
    <Figure
      is_distant={session.bench.object.is_distant}
      x={0.0}
      y={0.0}
      height={seen.height / seen.lit_share}
      widest={1000.0}
    />
  </g>
}
