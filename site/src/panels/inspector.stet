// Exact settings for whatever is selected.
import icons { Icon }
import widgets/toasts
import ../drawing/colors { tint }
import ../rules/dials { Dial, Refusal }
import ../rules/editing
import ../rules/parts { Part }
import ../rules/units { cm, tenths }
import ../session
import ./advice { FocusAdvice }
import ./entries { Entry }

pub view Inspector() {
  <section id="inspector" class="panel screen-only" tabindex="-1">
    <header>
      <h2>{session.selected?.name() else "Object"}</h2>
      <Picker/>
    </header>
    if session.selected is some(part) {
      <PartSettings key={part.name()} part={part}/>
    } else {
      <ObjectSettings/>
    }
  </section>
}

view Picker() {
  <div class="picker" role="group" aria-label="What to adjust">
    <button
      aria-label="Adjust the object"
      aria-pressed={session.selected is none}
      on.click={session.select(none)}
    >
      <Icon name={icons.flame}/>
    </button>
    for part in session.bench.in_order() key part.name() {
      <button
        class="tint-{tint(part)}"
        aria-label="Adjust {part.name()}"
        aria-pressed={session.selected == part}
        on.click={session.select(part.id())}
      >
        {part.id().mark()}
      </button>
    }
  </div>
}

view ObjectSettings() {
  live is_distant = session.bench.object.is_distant

  <div class="fields">
    if @is_distant {
      <Field dial={:object_angle}/>
    } else {
      <Field dial={:object_position}/>
      <Field dial={:object_height}/>
    }
  </div>
  <FocusAdvice/>
  <label>
    <input
      type="checkbox"
      role="switch"
      checked={@is_distant}
      on.change={session.commit(editing.with_distant_object(checked, session.bench))}
    />
    "Far away, like a tree outside the window"
  </label>
}

view PartSettings(part: Part) {
  <div class="fields">
    <Field dial={:position(part.id())}/>
    <Field dial={:focal(part.id())}/>
    <Field dial={:diameter(part.id())}/>
  </div>
  <FocusAdvice/>
  <div class="row actions">
    if part.is_lens() {
      <button class="small ghost" on.click={put_in_box(part)}>
        <Icon name={icons.archive}/>
        "Put in the box"
      </button>
    }
    <button class="small ghost" on.click={session.remove_selected()}>
      <Icon name={icons.trash_2}/>
      "Remove {part.name()}"
    </button>
  </div>
}

fn put_in_box(lens: Part) {
  var changed = session.bench
  changed.put_in_box(lens.id())
  session.commit(changed)
}

// This draws nothing if the part has no such dial.
view Field(dial: Dial) {
  var was_comma_typed = false

  fn finish(entry: Entry) {
    if entry.accept(dials.title(dial), @was_comma_typed) is some(number) { enter(dial, number) }
    @was_comma_typed = false
  }

  reading = dial.reading(session.bench) else return

  <label>
    {dials.title(dial)}
    <span class="input">
      <input
        type="number"
        step="0.1"
        aria-label={dials.title(dial)}
        value={Entry(reading)}
        on.beforeinput={if event.text.has(',') { @was_comma_typed = true }}
        on.change={finish(value)}
        on.blur={@was_comma_typed = false}
      />
      <span>{unit(dial)}</span>
    </span>
  </label>
}

fn unit(dial: Dial) -> Str {
  if dial is :object_angle { "degrees" } else { "cm" }
}

fn enter(dial: Dial, number: Int) {
  changed = dial.set_to(number, session.bench) catch refusal {
    toasts.show(explain(refusal, dial), kind: :warning)
    return
  }

  session.commit(changed)
}

fn explain(refusal: Refusal, dial: Dial) -> Text {
  match refusal {
    :outside(low, high) => {
      "{dials.title(dial)} has to be from {tenths(low)} to {tenths(high)} {unit(dial)}."
    }
    :occupied => "Something else is already standing there."
    :too_strong => "A focal point has to be at least {cm(parts.shortest_focal)} from its lens."
    :missing => "That part is no longer on the bench."
  }
}
