// The beams and the rays, and the switches that choose which are drawn.
import ../rules/beams { Stretch }
import ../rules/frame
import ../rules/rays { Path, Ray }
import ../session

var shows_tip = true
var shows_foot = true
var shows_principal = false

pub view LightSwitches() {
  <div class="switches" role="group" aria-label="Rays to draw">
    <label class="tip"><input type="checkbox" checked={edit @shows_tip}/>"From the tip"</label>
    <label class="foot"><input type="checkbox" checked={edit @shows_foot}/>"From the foot"</label>
    <label class="principal">
      <input type="checkbox" checked={edit @shows_principal}/>
      "Principal rays"
    </label>
  </div>
}

pub view Light() {
  if @shows_foot { <g class="foot"><Beam point={rays.foot}/></g> }
  if @shows_tip { <g class="tip"><Beam point={rays.tip}/></g> }
  if @shows_principal {
    <g class="principal"><Rays starts={beams.principal_rays(session.bench)}/></g>
  }
}

view Beam(point: F64) {
  live beam = beams.from_point(point, session.bench, session.scale.last())

  for i, stretch in @beam.stretches key i { <polygon points={points(corners(stretch))}/> }
  <Rays starts={beams.fan(point, session.bench, @beam.fate)}/>
}

view Rays(starts: [Ray]) {
  for i, start in starts key i {
    path = rays.follow(start, session.bench, session.scale.last())
    <polyline
      class="ray"
      class.blocked={hits_rim(path)}
      points={points([from_edge(path.start)] + path.passes + [path.end])}
    />
    if not hits_rim(path) {
      <Extensions path={path}/>
    } else {
      <circle
        cx={session.scale.x(path.end.position) - 3.0}
        cy={session.scale.y(path.end.height)}
        r="2.8"
      />
    }
  }
}

// Dashed lines carry a ray back to a virtual image, or on to one that the next lens forestalls.
view Extensions(path: Path) {
  for image in session.formed key image.lens.number {
    from = image.unreached_from() else continue
    to = image.position() else continue

    // A ray that the screen has stopped mustn't start again from a lens behind it.
    if from > path.end.position { continue }

    leaving = path.passes.first_where(ray => ray.position == image.lens.position) else continue
    <polyline class="extension" points={points([leaving.moved_to(from), leaving.moved_to(to)])}/>
  }
}

fn hits_rim(path: Path) -> Bool { path.stopped_by is some(part) and part.shape is not :screen }

fn corners(stretch: Stretch) -> List<Ray> {
  Stretch { one_edge, other_edge, end } = stretch
  [from_edge(one_edge), one_edge.moved_to(end), other_edge.moved_to(end), from_edge(other_edge)]
}

// A distant object's light comes in from the edge of the drawing, and not from the rail's zero.
fn from_edge(ray: Ray) -> Ray {
  is_arriving = session.bench.object.is_distant and ray.position == 0
  if is_arriving { ray.moved_to(session.scale.first()) } else { ray }
}

fn points(along: [Ray]) -> Text {
  scale = session.scale
  along
    .map(ray => "{scale.x(ray.position).to_fixed(1)},{scale.y(ray.height).to_fixed(1)}")
    .join(" ")
}
