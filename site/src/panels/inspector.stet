// Exact settings for whatever is selected.
import icons { Icon }
import widgets/toasts
import ../drawing/colors { tint }
import ../rules/dials { Dial }
import ../rules/editing
import ../rules/parts { Part }
import ../rules/refusals { Field }
import ../rules/typing { Entry }
import ../session
import ./advice { FocusAdvice }
import ./box { PutInBox }
import ./entries { NumberField }

pub view Inspector() {
  <section id="inspector" class="panel screen-only" tabindex="-1">
    <header>
      <h2>{session.selected?.name() else "Object"}</h2>
      <Picker/>
    </header>
    if session.selected is some(part) {
      <PartSettings key={part.name()} part={part}/>
    } else {
      <ObjectSettings/>
    }
  </section>
}

view Picker() {
  <div class="picker" role="group" aria-label="What to adjust">
    <button
      aria-label="Adjust the object"
      aria-pressed={session.selected is none}
      on.click={session.select(none)}
    >
      <Icon name={icons.flame}/>
    </button>
    for part in session.bench.in_order() key part.name() {
      <button
        class="tint-{tint(part)}"
        aria-label="Adjust {part.name()}"
        aria-pressed={session.selected == part}
        on.click={session.select(part.id())}
      >
        {part.id().mark()}
      </button>
    }
  </div>
}

view ObjectSettings() {
  live is_distant = session.bench.object.is_distant

  <div class="fields">
    if @is_distant {
      <DialField dial={:object_angle}/>
    } else {
      <DialField dial={:object_position}/>
      <DialField dial={:object_height}/>
    }
  </div>
  <FocusAdvice/>
  <label>
    <input
      type="checkbox"
      role="switch"
      checked={@is_distant}
      on.change={session.commit(editing.with_distant_object(checked, session.bench))}
    />
    "Far away, like a tree outside the window"
  </label>
}

view PartSettings(part: Part) {
  <div class="fields">
    <DialField dial={:position(part.id())}/>
    <DialField dial={:focal(part.id())}/>
    <DialField dial={:diameter(part.id())}/>
  </div>
  <FocusAdvice/>
  <div class="row actions">
    if part.is_lens() { <PutInBox lens={part}/> }
    <button class="small ghost" on.click={session.remove_selected()}>
      <Icon name={icons.trash_2}/>
      "Remove {part.name()}"
    </button>
  </div>
}

// This draws nothing if the part has no such dial.
view DialField(dial: Dial) {
  // Forgetting this puts the dial's reading back in the field, even if that hasn't changed.
  var typed: Text? = none

  fn finish(entry: Entry) {
    @typed = none
    enter(dial, entry)
  }

  reading = dial.reading(session.bench) else return

  <label>
    {dials.title(dial)}
    <NumberField
      title={dials.title(dial)}
      unit={dial.unit()}
      value={@typed else typing.write(reading)}
      on.input={@typed = value}
      on.change={finish(typing.read(value, dial.unit()))}
      on.step={finish(value)}
      on.blur={@typed = none}
    />
  </label>
}

fn enter(dial: Dial, entry: Entry) {
  if entry is :blank { return }
  field = Field.for_dial(dial, session.bench)
  :tenths(number) = entry else {
    toasts.show(field.explain_entry(entry), kind: :warning)
    return
  }

  changed = dial.set_to(number, session.bench) catch refusal {
    toasts.show(field.explain_refusal(refusal), kind: :warning)
    return
  }

  session.commit(changed)
}
