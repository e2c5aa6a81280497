// The captions that are drawn above the images.
import ./frame { Frame, axis_y }
import ./images { Image }
import ./wording

// A line leads from the caption to the point (x, y), if there is one.
pub data Label { title: Text, detail: Text, warning: Text = "", tint: Int = 0, x: F64, y: F64? }

spec fn is_caption_of(label: Label, image: Image) -> Bool {
  name = wording.name(image)
  is_placed = match image.place {
    :at(_) => {
      plain = "{name} {wording.place(image)}"
      label.title == plain or label.title == "← {plain}" or label.title == "{plain} →"
    }
    :almost_infinity(:real) => label.title == "{name} almost at infinity →"
    :almost_infinity(:virtual) => label.title == "← {name} almost at infinity"
    :infinity => label.title == "{name} at infinity →"
  }

  is_placed and label.detail == "{wording.nature(image)}, {wording.size(image)}"
}

pub fn of_images(formed: [Image], scale: Frame) -> List<Label> {
  claim result.size == formed.size and every i, image in formed { is_caption_of(result[i], image) }

  formed.map(image => of_image(image, scale))
}

// The caption of an image that's out of sight waits at the edge, and points toward it.
fn of_image(image: Image, scale: Frame) -> Label {
  claim is_caption_of(result, image)

  past_edge = if image.place is :almost_infinity(:virtual) { -1.0 } else { frame.width + 1.0 }
  x = image.position().map(position => scale.x(position)) else past_edge
  title = "{wording.name(image)} {wording.place(image)}"
  Label {
    title: if x < 0.0 { "← {title}" } else if x > frame.width { "{title} →" } else { title },
    detail: "{wording.nature(image)}, {wording.size(image)}",
    tint: image.lens.number,
    x: x.clamp(0.0, frame.width),
    y: if 0.0 <= x <= frame.width { axis_y } else { none },
  }
}
