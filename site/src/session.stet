// The bench that's being worked on, and what follows from it.
import json { Json }
import storage
import extra/undo
import ./rules/bench { Bench }
import ./rules/brightness
import ./rules/demos { Demo }
import ./rules/dials { Dial }
import ./rules/earlier { Earlier }
import ./rules/focusing
import ./rules/frame { Frame }
import ./rules/images
import ./rules/parts { Id, Part }
import ./rules/reach

// `origin` is the demonstration that the bench began as.
data Setup { bench: Bench, origin: Demo? }

Setup is Json

var history = undo.History<Setup>.new()

live saved = storage.slot(
  "bench",
  Setup { bench: Demo.relay.bench(), origin: Demo.relay },
  on.outside_change: forget_history(),
)

live put_away = storage.slot("earlier benches", Earlier {})

// A drag changes only this draft, so that it can be given up.
var draft: Bench? = none
var chosen: Id? = Id { kind: :lens, number: 1 }

pub live bench: Bench = @draft else @saved.value.bench
pub live has_draft = @draft is not none
pub live can_undo = @history.can_undo()
pub live can_redo = @history.can_redo()
pub live earlier_benches = @put_away.value.benches

// This doesn't follow the draft, so that the drawing holds still under the pointer.
pub live scale = Frame.around(@saved.value.bench)

pub live formed = images.formed_by(@bench)
pub live limit = brightness.limit(@bench)

// A bench counts as a demonstration for as long as it has the same parts.
pub live demo: Demo? = if @saved.value.origin is some(origin)
    and ids(origin.bench()) == ids(@bench) {
  origin
} else {
  none
}

// While no part is selected, the object is.
pub live selected: Part? = if @chosen is some(id) { @bench.part(id) } else { none }

pub live handles = reach.handles(@bench, @scale, @selected?.id())

// Where what's selected could stand to be in focus. That doesn't depend on where it stands now, so
// it's parked at the left, and sliding it doesn't start the search again.
live slider: Dial = if @selected is some(part) { :position(part.id()) } else { :object_position }
live parked = @slider.eased_to(0, true, @bench)
pub live advice = focusing.advise(@slider, @parked)

pub fn select(id: Id?) { @chosen = id }

pub fn preview(take changed: Bench) { @draft = changed }

pub fn drop_draft() { @draft = none }

pub fn commit(take changed: Bench) {
  record(Setup { bench: changed, origin: @saved.value.origin })
}

// Puts another bench in this one's place, as a step that can be undone, and keeps this one.
pub fn open(take other: Bench, origin: Demo?) {
  outgoing = @saved.value.bench
  @put_away.change(it => it.keep(outgoing))
  @chosen = other.in_order().first()?.id()
  record(Setup { bench: other, origin })
}

pub fn remove_selected() {
  part = @selected else return
  var changed = @bench
  changed.remove(part.id())
  commit(changed)
}

// In the middle of a drag, this only gives up the drag.
pub fn step_back() {
  var setup = copy @saved.value
  if not @has_draft and @history.undo(edit setup) { @saved.set(setup) }
  drop_draft()
}

pub fn step_forward() {
  var setup = copy @saved.value
  if @history.redo(edit setup) { @saved.set(setup) }
  drop_draft()
}

fn record(setup: Setup) {
  drop_draft()
  if setup == @saved.value { return }
  @history.record(@saved.value)
  @saved.set(setup)
}

// Another tab has changed the bench, and undoing would erase its work.
fn forget_history() {
  @history.clear()
  drop_draft()
}

fn ids(of: Bench) -> List<Id> { of.parts.map(part => part.id()) }
