// What the class would see on the screen, whether or not it's in focus.
import ./beams
import ./bench { Bench }
import ./brightness
import ./images
import ./passage { Passage }
import ./tolerances { doubt }
import ./units

pub table Sharpness | label: Str {
  sharp             | "Sharp"
  soft              | "A little soft"
  blurred           | "Blurred"
  glow              | "Only a glow"
}

pub data Picture {
  // The part of the object's height, from its foot up, from which any light reaches the screen.
  lit_share: F64,
  // The height of that part's picture, which is negative if it's inverted.
  height: F64,
  // The width of the patch that the light from the object's foot is spread over.
  blur: F64,
  sharpness: Sharpness,
  // A rough measure of brightness, from 0 to 1.
  exposure: F64,
  // How wide the surviving beam is compared with the foot's, at even steps from the foot to the
  // top of the lit part.
  falloff: List<F64>,
}

pub fn Picture.caption(self) -> Text {
  "{if @height < 0.0 { "Inverted" } else { "Upright" }}, {units.size(@height)} tall."
}

const falloff_steps = 10

// The widest blur that's sharp, as a share of the picture's height.
pub const sharp_share = 0.03

// This is none if there's no screen, or nothing in front of it to form a picture.
pub fn on_screen(bench: Bench) -> Picture? {
  // It's sharp just when it's on the last lit lens's image, or is blurred by 3% of its height or
  // less.
  claim if result is some(seen) and bench.screen() is some(card) {
    (seen.sharpness == :sharp)
      == (is_on_image(card.position, bench) or seen.blur <= seen.height.abs() * 0.03)
  }

  // That height is the lit part's, and the other three grades go by it too.
  claim if result is some(seen) {
    passage.to_screen(bench) is some(taken)
      and identical(seen.lit_share, taken.lit_share())
      and identical(seen.height, taken.whole_height() * seen.lit_share)
  }

  claim if result is some(seen) and seen.sharpness != :sharp {
    (seen.sharpness == :soft) == (seen.blur <= seen.height.abs() * 0.15)
      and (seen.sharpness == :blurred)
        == (seen.sharpness != :soft and seen.blur <= seen.height.abs())
  }

  screen = try bench.screen()
  limit = try brightness.limit(bench)
  way = try passage.to_screen(bench)
  (whole_height, lit_share) = (way.whole_height(), way.lit_share())
  height = whole_height * lit_share
  blur = 2.0 * limit.widest_aim * way.landing.gain.abs()

  // The light that was gathered is spread over the picture. The eye compresses the result.
  cone = limit.widest_aim * bench.object.extent() / (whole_height.abs() + blur)

  // At the very edge of the lit part, rounding could make a beam either whole or nothing.
  step_size = lit_share * 0.9999 / F64(falloff_steps)
  Picture {
    lit_share,
    height,
    blur,
    sharpness: if is_on_image(screen.position, bench) { :sharp } else { judge(blur, height.abs()) },
    exposure: (cone / 0.06).sqrt().clamp(0.3, 1.0),
    falloff: List.filled_by(
      falloff_steps + 1,
      step => beam_width(F64(step) * step_size, bench) / (2.0 * limit.widest_aim),
    ),
  }
}

// A quick look, which gives the picture's blur, or none if it can't be sharp. It leaves some room
// for rounding, so only `on_screen` can say that a picture is.
pub fn blur_if_promising(way: Passage) -> F64? {
  miss = way.landing.gain.abs() * (1.0 - doubt)
  blur = 2.0 * way.widest_aim * miss
  is_near_image = miss <= way.final_slope.abs() * 0.5
  if is_near_image or judge(blur, way.whole_height().abs() * way.lit_share()) == :sharp {
    blur
  } else {
    none
  }
}

fn is_on_image(position: Int, bench: Bench) -> Bool {
  images.formed_by(bench).last_where(image => image.lens.position < position)?.position()
    == position
}

fn judge(blur: F64, height: F64) -> Sharpness {
  if blur <= height * sharp_share { return :sharp }
  if blur <= height * 0.15 { return :soft }
  if blur <= height { :blurred } else { :glow }
}

fn beam_width(point: F64, bench: Bench) -> F64 {
  match beams.from_point(point, bench, bench.rail.length).fate {
    :survives(span) => span.width()
    :cut_off(_) => 0.0
  }
}
