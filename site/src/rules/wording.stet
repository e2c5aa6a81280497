// How an image is described. The drawing, the summary and the report all take their words from
// here, so they can't disagree.
import ./images { Image, Side }
import ./parts { Object }
import ./units { cm }

pub fn name(image: Image) -> Text { "Image {image.lens.id().mark()}" }

spec fn has_no_number(text: Str) -> Bool {
  every byte in text.bytes { not byte.is_digit() }
}

pub fn place(image: Image) -> Text {
  claim if image.place is not :at(_) { has_no_number(result) }
  claim if image.place is :at(distance) { result == "at {cm(image.lens.position + distance)}" }

  match image.place {
    :at(distance) => "at {cm(image.lens.position + distance)}"
    :almost_infinity(_) => "almost at infinity"
    :infinity => "at infinity"
  }
}

pub fn nature(image: Image) -> Text {
  claim has_no_number(result)
  claim result.starts_with("real") == (image.place.side() == Side.real)
  claim result.starts_with("virtual") == (image.place.side() == Side.virtual)
  claim result.ends_with(if image.is_inverted() { "inverted" } else { "upright" })

  way_up = if image.is_inverted() { "inverted" } else { "upright" }
  match image.place.side() {
    some(:real) => "real, {way_up}"
    some(:virtual) => "virtual, {way_up}"
    none => way_up
  }
}

pub fn size(image: Image) -> Text {
  claim if image.place is not :at(_) { result.ends_with("° tall") }

  match image.extent {
    :height(height) => "{units.size(height)} tall"
    :slope(slope) => "{units.degrees(slope)} tall"
  }
}

// Heights are compared with heights, and angles with angles. For one of each, this is none.
pub fn magnification(image: Image, object: Object) -> Text? {
  claim (result is none) == ((image.place is :at(_)) == object.is_distant)
  claim if image.place is not :at(_) and result is some(times) { times.ends_with(" in angle") }

  match image.extent {
    :height(height) if not object.is_distant => units.times(height / object.extent())
    :slope(slope) if object.is_distant => "{units.times(slope / object.extent())} in angle"
    else => none
  }
}

// The answer to "Could a screen catch it?"
pub fn catching(image: Image) -> Text {
  claim result.starts_with(if image.catching.is_possible() { "Yes" } else { "No, " })
  claim if image.place is not :at(_) { has_no_number(result) }

  match image.catching {
    :on_rail => "Yes"
    :beyond_rail => "Yes, past the end of the rail"
    :virtual => "No, the rays only seem to come from it"
    :parallel if image.place is :infinity => "No, the rays leave parallel"
    :parallel => "No, the rays leave almost parallel"
    :inside(lens) => "No, it's inside {lens.name()}"
    :intercepted(lens) => "No, {lens.name()} gets the light first"
  }
}
