// What the text in a field says. A field shows centimeters or degrees, and the rules count tenths.
import unicode
import ./units

type Tenths = Decimal(1)

// `label` is beside the field, and `symbol` is what the report writes.
pub table Unit | label: Str | symbol: Str {
  centimeters  | "cm"       | "cm"
  degrees      | "degrees"  | "°"
}

// A number that's too fine lies between `tenths_below` and the next tenth.
pub type Entry = tenths(Int) | too_fine(tenths_below: Int) | too_large | blank | not_plain

// A field shows a number as the report does, but with the keyboard's minus sign, since she edits
// it.
pub fn write(tenths: Int) -> Text { units.tenths(tenths).replace("−", "-") }

pub fn read(typed: Str, unit: Unit) -> Entry {
  text = unicode.trim(typed)
  if text.is_empty() { return :blank }

  number = respelled(without_unit(text, unit))
  value = number.to_float() else return :not_plain
  if value.abs() >= 1e17 { return :too_large }
  if Tenths.read(number) is some(exact) { return :tenths(exact.units) }
  :too_fine((value * 10.0).floor().to_int() else panic("it isn't too large"))
}

fn without_unit(text: Str, unit: Unit) -> Str {
  unicode.trim(text.strip_suffix(unit.label) else text.trim_suffix(unit.symbol))
}

// A comma that isn't before a single digit may mark thousands, so it stays, and won't read. Nor
// will a number that ends up with two points.
fn respelled(number: Str) -> Text {
  signed = number.replace("−", "-").replace("–", "-")
  (whole, after_comma) = signed.cut(',')
  if after_comma is some(tenth) and tenth.size == 1 and tenth[0].is_digit() {
    "{whole}.{tenth}"
  } else {
    signed
  }
}

// The next tenth above or below, where a blank counts as zero.
pub fn Entry.stepped(self, goes_up: Bool) -> Entry {
  step = if goes_up { 1 } else { -1 }
  match self {
    :tenths(count) => :tenths(count + step)
    :too_fine(below) => :tenths(if goes_up { below + 1 } else { below })
    :blank => :tenths(step)
    :too_large | :not_plain => self
  }
}
