// The field in which a length or an angle is typed.
import ../rules/typing { Entry, Unit }

// It's a text field, since a number field drops some of what she types before the page can see it.
// It asks for no keypad, since a phone's may have no minus sign. The up and down keys call
// `on.step`.
pub view NumberField(title: Str, unit: Unit, on.step: Entry, ...input) {
  fn press_key(event: KeyEvent, typed: Str) {
    if event.key is not "ArrowUp" | "ArrowDown" { return }
    event.prevent_default()
    on.step(typing.read(typed, unit).stepped(event.key == "ArrowUp"))
  }

  <span class="input">
    <input
      role="spinbutton"
      aria-label={title}
      autocomplete="off"
      autocapitalize="off"
      spellcheck="false"
      on.keydown={press_key(event, value)}
      ...
    />
    <span>{unit.label}</span>
  </span>
}
