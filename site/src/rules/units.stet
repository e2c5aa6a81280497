// The bench is measured in millimeters, but its ruler is read in centimeters.

// Writes a number of tenths with a proper minus sign, so -125 is "−12.5".
pub fn tenths(count: Int) -> Text {
  sign = if count < 0 { "−" } else { "" }
  "{sign}{count.abs() / 10}.{count.abs() % 10}"
}

pub fn cm(millimeters: Int) -> Text { "{tenths(millimeters)} cm" }

expect [cm(0), cm(305), cm(-4)] == ["0.0 cm", "30.5 cm", "−0.4 cm"]
