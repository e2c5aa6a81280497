// Stands a new part, or a lens from the box, at a free place on the rail.
import widgets/toasts
import ../rules/bench { Bench }
import ../rules/editing
import ../rules/parts { Id, Position, Shape }
import ../session

// `put` stands it at the place that's been found, and gives its id if that worked.
pub fn place_and_select(shape: Shape, put: fn(edit Bench, Position) -> Id?) {
  var changed = session.bench
  if editing.place_for(shape, changed) is some(place) and put(edit changed, place) is some(id) {
    session.commit(changed)
    session.select(id)
  } else {
    toasts.show("There's no room beyond the object. Slide it to the left.", kind: :warning)
  }
}
