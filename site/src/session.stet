// The bench that's being worked on, and what follows from it.
import ./rules/bench { Bench }
import ./rules/brightness
import ./rules/demos { Demo }
import ./rules/focusing
import ./rules/frame { Frame }
import ./rules/images
import ./rules/parts { Id, Part }

var saved = Demo.relay.bench()

// A drag changes only this draft, so that it can be given up.
var draft: Bench? = none
var chosen: Id? = Id { kind: :lens, number: 1 }

pub live bench: Bench = @draft else @saved
pub live has_draft = @draft is not none
pub live scale = Frame { rail: @bench.rail }
pub live formed = images.formed_by(@bench)
pub live limit = brightness.limit(@bench)

// While no part is selected, the object is.
pub live selected: Part? = if @chosen is some(id) { @bench.part(id) } else { none }

// Where what's selected could stand to be in focus.
pub live advice = focusing.advise(
  if @selected is some(part) { :position(part.id()) } else { :object_position },
  @bench,
)

pub fn select(id: Id?) { @chosen = id }

pub fn preview(take changed: Bench) { @draft = changed }

pub fn drop_draft() { @draft = none }

pub fn commit(take changed: Bench) {
  @saved = changed
  @draft = none
}

pub fn remove_selected() {
  part = @selected else return
  var changed = @bench
  changed.remove(part.id())
  commit(changed)
}
