test read {
  " −15.0 cm ", :centimeters           => :tenths(-150)
  ",5", :centimeters                   => :tenths(5)
  "+5.", :centimeters                  => :tenths(50)
  "1e1", :centimeters                  => :tenths(100)
  "2,5°", :degrees                     => :tenths(25)
  "2 degrees", :degrees                => :tenths(20)
  "-2.55", :centimeters                => :too_fine(-26)
  "922337203685477580.7", :centimeters => :too_large
  " ", :centimeters                    => :blank
  "2°", :centimeters                   => :not_plain
  "2 cm", :degrees                     => :not_plain
  "2° degrees", :degrees               => :not_plain
  "1,5e1", :centimeters                => :not_plain
  "1e1,5", :centimeters                => :not_plain
  "inf", :centimeters                  => :not_plain
}

expect [write(0), write(305), write(-4)] == ["0.0", "30.5", "-0.4"]

test "every length reads back as itself, from a field or from the report" {
  for tenths in -22_000..=22_000 {
    expect read(write(tenths), :centimeters) == :tenths(tenths)
    expect read(units.cm(tenths), :centimeters) == :tenths(tenths)
  }
}

const keys: List<Text> = ["0", "7", ".", ",", "-", "−", "–", " ", "cm", "½"]

// The rule in README.md, a key at a time.
fn meaning(typed: [Text]) -> Entry {
  var rest: List<Text> = typed
  while rest.first() == " " { _ = rest.remove(0) }
  if rest.is_empty() { return :blank }
  while rest.last() == " " { _ = rest.pop() }
  if rest.last() == "cm" { _ = rest.pop() }
  while rest.last() == " " { _ = rest.pop() }

  is_negative = rest.first() is some("-" | "−" | "–")
  if is_negative { _ = rest.remove(0) }

  var numerator = 0, denominator = 1, digits = 0, marks = 0
  for i, key in rest {
    if key == "." or (key == "," and i == rest.size - 2) {
      marks += 1
    } else {
      numerator = numerator * 10 + (key.parse_digits(10) else return :not_plain)
      digits += 1
      if marks > 0 { denominator *= 10 }
    }
  }

  if digits == 0 or marks > 1 { return :not_plain }
  scaled = numerator * if is_negative { -10 } else { 10 }
  below = scaled.floor_div(denominator)
  if scaled % denominator == 0 { :tenths(below) } else { :too_fine(below) }
}

test "any five keys or fewer are read as the number that they spell, or are refused" {
  size = each(0..=5)
  for code in 0..keys.size.pow(size) {
    typed = List.filled_by(size, i => keys[code / keys.size.pow(i) % keys.size])
    expect read(typed.join(""), :centimeters) == meaning(typed)
  }
}

test "any text can be read and stepped" (typed: Text, unit: Unit, goes_up: Bool) {
  entry = read(typed, unit)
  expect (entry.stepped(goes_up) is :tenths(_)) == (entry is not :too_large | :not_plain)
}
