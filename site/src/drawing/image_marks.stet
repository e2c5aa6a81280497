// Each lens's image, and its caption.
import ../rules/captions
import ../rules/frame { axis_y }
import ../session
import ./colors { tint }
import ./figure { Figure }
import ./labels { LabelRow }

// An image is drawn solid where light really meets, and as an outline where it doesn't.
pub view ImageFigures() {
  for image in session.formed key image.lens.number {
    position = image.position() else continue
    :height(height) = image.extent else continue
    is_reached = image.unreached_from() is none and session.bench.is_lit(position)
    <g class="image tint-{tint(image.lens)}" class.unreached={not is_reached}>
      <Figure
        is_distant={session.bench.object.is_distant}
        x={session.scale.x(position)}
        y={axis_y}
        height={session.scale.rise(height)}
      />
    </g>
  }
}

pub view ImageLabels() {
  <g class="image-labels">
    <LabelRow
      labels={captions.of_images(session.formed, session.scale)}
      gap={190.0}
      y={19.0}
      leader_y={40.0}
    />
  </g>
}
