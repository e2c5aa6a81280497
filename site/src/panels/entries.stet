// How a length or an angle is typed.
import widgets/toasts

// A field shows centimeters or degrees, and the rules count tenths of those.
type Tenths = Decimal(1)

// A number as it was typed, since a field of Tenths would refuse trailing zeros.
pub type Entry { typed: Text }

pub Entry is Shown {
  fn text(self) -> Text { @typed }
}

pub Entry is FromText {
  // This takes any number that isn't too large for Tenths, however fine it is.
  fn read(text: Str) -> Entry? {
    if (try text.to_float()).abs() < 1e17 { Entry { typed: text } } else { none }
  }
}

pub fn Entry.new(tenths: Int) -> Entry { Entry { typed: Tenths.units(tenths).text() } }

// The number of tenths. If there's none, this tells her why, under the field's title.
pub fn Entry.accept(self, title: Str, was_comma_typed: Bool) -> Int? {
  // Unless a comma is the browser's decimal mark, it's dropped, which turns 3,5 into 35.
  if was_comma_typed and not @typed.has('.') {
    toasts.show("{title} takes a decimal point, and not a comma.", kind: :warning)
    return none
  }

  number = Tenths.read(@typed) else {
    toasts.show("{title} goes in steps of 0.1.", kind: :warning)
    return none
  }

  number.units
}
