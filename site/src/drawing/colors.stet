import ../rules/parts { Part }

// A lens's carrier, focal points and image share a color, which style.css sets by this number.
pub fn tint(part: Part) -> Int {
  if part.is_lens() { part.number } else { 0 }
}
