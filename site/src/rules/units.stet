// The bench is measured in millimeters, but its ruler is read in centimeters.

// Writes a number of tenths with a proper minus sign, so -125 is "−12.5".
pub fn tenths(count: Int) -> Text {
  sign = if count < 0 { "−" } else { "" }
  "{sign}{count.abs() / 10}.{count.abs() % 10}"
}

pub fn cm(millimeters: Int) -> Text { "{tenths(millimeters)} cm" }

expect [cm(0), cm(305), cm(-4)] == ["0.0 cm", "30.5 cm", "−0.4 cm"]

test "every length that the page can show reads back as itself" {
  for millimeters in -22_000..=22_000 {
    number = cm(millimeters).strip_suffix(" cm")?.replace("−", "-").to_float()
    expect number == F64(millimeters) / 10.0
  }
}

// A size that was worked out, to two decimals if it's small. It's never written as zero or as a
// huge number.
pub fn size(millimeters: F64) -> Text {
  centimeters = millimeters.abs() / 10.0
  if centimeters < 0.005 { return "under 0.01 cm" }
  if centimeters > 2000.0 { return "over 20 m" }
  "{centimeters.to_fixed(if centimeters < 0.995 { 2 } else { 1 })} cm"
}

expect [size(0.01), size(-4.0), size(123.4)] == ["under 0.01 cm", "0.40 cm", "12.3 cm"]
expect size(1e9) == "over 20 m"

pub fn times(factor: F64) -> Text {
  if factor.abs() < 0.005 { return "under 0.01×" }
  if factor.abs() > 1000.0 { return "over 1000×" }
  "{factor.abs().to_fixed(if factor.abs() < 9.995 { 2 } else { 1 })}×"
}

expect [times(1e-4), times(-0.5), times(25.0)] == ["under 0.01×", "0.50×", "25.0×"]
expect times(1e9) == "over 1000×"

// The angle between the axis and a line with this slope.
pub fn degrees(slope: F64) -> Text {
  angle = slope.abs().atan().to_degrees()
  if angle < 0.05 { "under 0.1°" } else { "{angle.to_fixed(1)}°" }
}

expect [degrees(-1.0), degrees(1e-5)] == ["45.0°", "under 0.1°"]
