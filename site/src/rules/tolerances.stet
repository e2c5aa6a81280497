// How near two floats have to be to count as the same. Each is set here once for all the code that
// has to agree on it, and can change without the others unless its comment says otherwise. Claims
// and the tests' slow models write out their own numbers, so that they notice a change here.

// In millimeters. Rims and wanted heights are given this much, since a ray or a height that's just
// on a limit could be rounded to either side of it.
pub const picometer = 1e-9

// Of holes that tie, the first is the stop, which sets the picture's height. So the panel and the
// sweep have to find the same ties. A tightness is a ray's height over the hole's diameter, and
// both may be multiplied by the same thing.
pub fn is_tighter(tightness: F64, other: F64) -> Bool { tightness > other * (1.0 + 1e-10) }

// The advice and the layouts both let blurs tie within a billionth.
pub fn is_blurrier(blur: F64, other: F64) -> Bool { blur > other * (1.0 + 1e-9) }

// The layouts let beams tie within a billionth. The last term is for beams that only graze a rim,
// whose widths are all rounding.
pub fn is_wider(beam: F64, other: F64) -> Bool { beam - other > 1e-9 * beam + 1e-12 }

// A quick look allows this part for the panel's sums, which are rounded differently from its own.
// It has to be well over the ties above. Making it larger only sends more to the panel.
pub const doubt = 1e-6

// The same for a height, in millimeters. It has to be well over the picometer in `Wish.miss`.
pub const height_doubt = 1000.0 * picometer

// A beam whose width is further below zero than this is cut off, even with a picometer on each rim.
// Past one lens, whose focal length is at most 1000 mm, that moves each edge by at most 1000 times
// as much.
pub const cut_off_width = -10_000.0 * picometer

// The next two tell a zero from its rounding, for the foot's ray whose aim is 1. Its true height
// and slope are whole numbers over the product of the focal lengths that it has passed, so past
// three lenses they're zero or at least 1e-9. Rounding leaves a zero at around 1e-13 or less. Any
// size between those would do, so they needn't agree with each other, or with the picometer. Past
// more lenses a true value can be smaller, and is then taken for zero.

// The ray's height at a hole is zero if the hole is at an image.
pub fn is_at_image(gain: F64) -> Bool { gain.abs() < 1e-9 }

// Its height at the screen, or with no screen its final slope, is zero if the bench is in focus.
pub fn is_in_focus(error: F64) -> Bool { error.abs() < 1e-10 }
