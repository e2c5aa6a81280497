// Exact settings for whatever is selected.
import icons { Icon }
import widgets/toasts
import ../drawing/colors { tint }
import ../rules/dials { Dial, Refusal }
import ../rules/editing
import ../rules/parts { Part }
import ../rules/typing { Entry, Unit }
import ../rules/units { cm, tenths }
import ../session
import ./advice { FocusAdvice }
import ./entries { NumberField }

pub view Inspector() {
  <section id="inspector" class="panel screen-only" tabindex="-1">
    <header>
      <h2>{session.selected?.name() else "Object"}</h2>
      <Picker/>
    </header>
    if session.selected is some(part) {
      <PartSettings key={part.name()} part={part}/>
    } else {
      <ObjectSettings/>
    }
  </section>
}

view Picker() {
  <div class="picker" role="group" aria-label="What to adjust">
    <button
      aria-label="Adjust the object"
      aria-pressed={session.selected is none}
      on.click={session.select(none)}
    >
      <Icon name={icons.flame}/>
    </button>
    for part in session.bench.in_order() key part.name() {
      <button
        class="tint-{tint(part)}"
        aria-label="Adjust {part.name()}"
        aria-pressed={session.selected == part}
        on.click={session.select(part.id())}
      >
        {part.id().mark()}
      </button>
    }
  </div>
}

view ObjectSettings() {
  live is_distant = session.bench.object.is_distant

  <div class="fields">
    if @is_distant {
      <Field dial={:object_angle}/>
    } else {
      <Field dial={:object_position}/>
      <Field dial={:object_height}/>
    }
  </div>
  <FocusAdvice/>
  <label>
    <input
      type="checkbox"
      role="switch"
      checked={@is_distant}
      on.change={session.commit(editing.with_distant_object(checked, session.bench))}
    />
    "Far away, like a tree outside the window"
  </label>
}

view PartSettings(part: Part) {
  <div class="fields">
    <Field dial={:position(part.id())}/>
    <Field dial={:focal(part.id())}/>
    <Field dial={:diameter(part.id())}/>
  </div>
  <FocusAdvice/>
  <div class="row actions">
    if part.is_lens() {
      <button class="small ghost" on.click={put_in_box(part)}>
        <Icon name={icons.archive}/>
        "Put in the box"
      </button>
    }
    <button class="small ghost" on.click={session.remove_selected()}>
      <Icon name={icons.trash_2}/>
      "Remove {part.name()}"
    </button>
  </div>
}

fn put_in_box(lens: Part) {
  var changed = session.bench
  changed.put_in_box(lens.id())
  session.commit(changed)
}

// This draws nothing if the part has no such dial.
view Field(dial: Dial) {
  // Forgetting this puts the dial's reading back in the field, even if that hasn't changed.
  var typed: Text? = none

  fn finish(entry: Entry) {
    @typed = none
    enter(dial, entry)
  }

  reading = dial.reading(session.bench) else return

  <label>
    {dials.title(dial)}
    <NumberField
      title={dials.title(dial)}
      unit={unit(dial)}
      value={@typed else typing.write(reading)}
      on.input={@typed = value}
      on.change={finish(typing.read(value, unit(dial)))}
      on.step={finish(value)}
      on.blur={@typed = none}
    />
  </label>
}

fn unit(dial: Dial) -> Unit {
  if dial is :object_angle { :degrees } else { :centimeters }
}

fn enter(dial: Dial, entry: Entry) {
  if entry is :blank { return }
  :tenths(number) = entry else {
    (low, high) = dial.limits(session.bench)
    return entries.refuse(entry, dials.title(dial), range(low, high, dial))
  }

  changed = dial.set_to(number, session.bench) catch refusal {
    toasts.show(explain(refusal, dial), kind: :warning)
    return
  }

  session.commit(changed)
}

fn range(low: Int, high: Int, dial: Dial) -> Text {
  "{tenths(low)} to {tenths(high)} {unit(dial).label}"
}

fn explain(refusal: Refusal, dial: Dial) -> Text {
  match refusal {
    :outside(low, high) => "{dials.title(dial)} has to be from {range(low, high, dial)}."
    :occupied => "Something else is already standing there."
    :too_strong => "A focal point has to be at least {cm(parts.shortest_focal)} from its lens."
    :missing => "That part is no longer on the bench."
  }
}
