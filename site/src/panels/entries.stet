// The field in which a length or an angle is typed.
import widgets/toasts
import ../rules/typing { Entry, Unit }

// It's a text field, since a number field drops some of what she types before the page can see it.
// It asks for no keypad, since a phone's may have no minus sign. The up and down keys call
// `on.step`.
pub view NumberField(title: Str, unit: Unit, on.step: Entry, ...input) {
  fn press_key(event: KeyEvent, typed: Str) {
    if event.key is not "ArrowUp" | "ArrowDown" { return }
    event.prevent_default()
    on.step(typing.read(typed, unit).stepped(event.key == "ArrowUp"))
  }

  <span class="input">
    <input
      role="spinbutton"
      aria-label={title}
      autocomplete="off"
      autocapitalize="off"
      spellcheck="false"
      on.keydown={press_key(event, value)}
      ...
    />
    <span>{unit.label}</span>
  </span>
}

// Tells her why an entry won't do, under the field's title. `range` is the numbers that it takes.
pub fn refuse(entry: Entry, title: Str, range: Str) {
  reason = match entry {
    :not_plain => "takes a plain number, such as 7.5"
    :too_fine(_) => "goes in steps of 0.1"
    :tenths(_) | :too_large | :blank => "has to be from {range}"
  }

  toasts.show("{title} {reason}.", kind: :warning)
}
