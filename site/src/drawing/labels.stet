// Rows of captions that make room for each other.
import ../rules/captions { Label }
import ../rules/frame { rail_y }
import ../rules/parts { Object, Part }
import ../rules/units { cm }
import ../session

// The titles are written at `y`, and the lines set out from `leader_y`.
pub view LabelRow(labels: [Label], gap: F64, y: F64, leader_y: F64) {
  live ordered = labels.sorted_by(label => label.x.to_int_clamped(0, 10_000))
  live centers = frame.spread(@ordered.map(label => label.x), gap)

  for i, label in @ordered key i {
    x = @centers[i]
    if label.y is some(end) { <path d="M{x} {leader_y}L{label.x} {end}"/> }
    <g class="tint-{label.tint}">
      <text class="title" x={x} y={y}>{label.title}</text>
      <text class="detail" x={x} y={y + 15.0}>{label.detail}</text>
      if label.warning != "" {
        <text class="limit" x={x} y={y + 29.0}>{label.warning}</text>
      }
    </g>
  }
}

pub view RailLabels() {
  live labels =
    [object_label(session.bench.object)] + session.bench.in_order().map(part => part_label(part))

  <g class="rail-labels">
    <LabelRow labels={@labels} gap={84.0} y={rail_y + 47.0} leader_y={rail_y + 34.0}/>
  </g>
}

fn object_label(object: Object) -> Label {
  Label {
    title: "Object",
    detail: if object.is_distant { "far away" } else { cm(object.position) },
    x: if object.is_distant { 20.0 } else { session.scale.x(object.position) },
    y: rail_y + 26.0,
  }
}

fn part_label(part: Part) -> Label {
  Label {
    title: part.name(),
    detail: cm(part.position),
    warning: if session.limit?.is_set_by(part) else false { "limits the light" } else { "" },
    x: session.scale.x(part.position),
    y: rail_y + 26.0,
  }
}
