// Each lens's image, and its caption.
import ../rules/frame { axis_y }
import ../rules/images { Image }
import ../rules/wording
import ../session
import ./colors { tint }
import ./figure { Figure }
import ./labels { Label, LabelRow }

// An image is drawn solid where light really meets, and as an outline where it doesn't.
pub view ImageFigures() {
  for image in session.formed key image.lens.number {
    position = image.position() else continue
    :height(height) = image.extent else continue
    is_reached = image.unreached_from() is none and session.bench.is_lit(position)
    <g class="image tint-{tint(image.lens)}" class.unreached={not is_reached}>
      <Figure
        is_distant={session.bench.object.is_distant}
        x={session.scale.x(position)}
        y={axis_y}
        height={axis_y - frame.y(height)}
      />
    </g>
  }
}

pub view ImageLabels() {
  <g class="image-labels">
    <LabelRow
      labels={session.formed.map(image => label(image))}
      gap={190.0}
      y={19.0}
      leader_y={40.0}
    />
  </g>
}

// The caption of an image that's out of sight waits at the edge, and points toward it.
fn label(image: Image) -> Label {
  x = image.position().map(position => session.scale.x(position)) else (frame.width + 1.0)
  title = "{wording.name(image)} {wording.place(image)}"
  Label {
    title: if x < 0.0 { "← {title}" } else if x > frame.width { "{title} →" } else { title },
    detail: "{wording.nature(image)}, {wording.size(image)}",
    tint: tint(image.lens),
    x: x.clamp(0.0, frame.width),
    y: if 0.0 <= x <= frame.width { axis_y } else { none },
  }
}
