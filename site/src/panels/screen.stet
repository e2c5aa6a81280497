// The screen, seen from the front.
import ../drawing/figure { Figure }
import ../rules/picture { Picture }
import ../rules/units
import ../session

pub view ScreenPanel() {
  live seen = picture.on_screen(session.bench)

  <section id="screen" class="panel">
    // Its units are millimeters, and it's as tall as the screen in the diagram.
    <svg viewBox="-55 -55 110 110" role="img" aria-label="A sketch of what's on the screen">
      if @seen is some(seen) {
        <Projection seen={seen}/>
      } else if session.bench.screen() is not none {
        <rect class="wash" x="-55" y="-55" width="110" height="110"/>
      }
      for line in -5..=5 {
        <path class="grid" d="M{line * 10} -55v110M-55 {line * 10}h110"/>
      }
    </svg>
    <div>
      <h2>"On the screen"</h2>
      if @seen is some(seen) {
        <span class="badge" class.success={seen.sharpness == :sharp}>{seen.sharpness.label}</span>
        <p>{describe(seen)}</p>
        <small class="note">"A sketch, on 1 cm squares."</small>
      } else if session.bench.screen() is none {
        <p>"Add a screen to see what it would catch."</p>
      } else {
        <p>"It's evenly lit. Put a lens or a small opening in front of it."</p>
      }
    </div>
  </section>
}

fn describe(seen: Picture) -> Text {
  way_up = if seen.height < 0.0 { "Inverted" } else { "Upright" }
  size = "{way_up}, {units.size(seen.height)} tall."
  spread = "Each point is a patch {units.size(seen.blur)} wide."
  match seen.sharpness {
    :sharp => size
    :soft | :blurred => "{size} {spread}"
    :glow => spread
  }
}

view Projection(seen: Picture) {
  // A picture that's far smaller than its blur would vanish, so a disc of light stands in for it.
  live glow = (seen.blur / (seen.height.abs() + seen.blur) - 0.2).clamp(0.0, 0.45)

  // A disc of light spreads as far as a Gaussian whose deviation is a quarter of its width.
  <filter id="defocus" filterUnits="userSpaceOnUse" x="-80" y="-80" width="160" height="160">
    <feGaussianBlur stdDeviation={min(seen.blur / 4.0, 20.0)}/>
  </filter>
  <radialGradient id="falloff" gradientUnits="userSpaceOnUse" cx="0" cy="0" r={seen.height.abs()}>
    for i, share in seen.falloff key i {
      <stop offset={F64(i) / F64(seen.falloff.size - 1)} stop-color="white" stop-opacity={share}/>
    }
  </radialGradient>
  <mask id="vignette"><circle r="120" fill="url(#falloff)"/></mask>
  <g filter="url(#defocus)" opacity={seen.exposure}>
    <circle class="glow" cy={-seen.height / 2.0} r={seen.blur / 2.0} opacity={@glow}/>
    <g mask="url(#vignette)">
      <Figure
        is_distant={session.bench.object.is_distant}
        x={0.0}
        y={0.0}
        height={seen.height}
        widest={1000.0}
      />
    </g>
  </g>
}
