// The two answers that the page leads with, in sentences.
import ./beams
import ./bench { Bench }
import ./brightness { Limit }
import ./images
import ./parts { Part }
import ./rays
import ./units
import ./wording

pub data Finding { headline: Text, sentences: List<Text> }

pub fn final_image(bench: Bench) -> Finding {
  spec final = images.formed_by(bench).last()
  claim if final is none { result.headline == "There's no lens to form an image" }
  claim if final is some(formed) {
    match formed.place {
      :at(distance) =>
        result.headline == "The final image is at {units.cm(formed.lens.position + distance)}"
      :almost_infinity(_) => result.headline == "The final image is almost at infinity"
      :infinity => result.headline == "The final image is at infinity"
    }
  }

  // Below the headline, an image at infinity is sized by its angle, and no screen could catch it.
  claim if final is some(formed) and formed.place is not :at(_) {
    result.sentences.size >= 2
      and (result.sentences[0].ends_with("° tall.") or result.sentences[0].ends_with(" in angle)."))
      and result.sentences[1].starts_with("Could a screen catch it? No, ")
  }

  image = images.formed_by(bench).last() else return Finding {
    headline: "There's no lens to form an image",
    sentences: ["Add one to the bench."],
  }

  scale = wording.magnification(image, bench.object).map(times => " ({times})") else ""
  var sentences: List<Text> = [
    "It's {wording.nature(image)} and {wording.size(image)}{scale}.",
    "Could a screen catch it? {wording.catching(image)}.",
  ]
  if not bench.is_lit(image.lens.position) {
    sentences.push("For now, the screen keeps the light from {image.lens.name()}.")
  }

  Finding { headline: "The final image is {wording.place(image)}", sentences }
}

spec fn names_just(headline: Str, limit: Limit) -> Bool {
  last = limit.tied.last() else return headline == "{limit.stop.name()} limits the light"
  others = [limit.stop.name()] + limit.tied.map(part => part.name())[..limit.tied.size - 1]
  headline == "{others.join(", ")} and {last.name()} limit the light equally"
}

pub fn light(bench: Bench) -> Finding {
  claim match brightness.limit(bench) {
    none => result.headline == "Nothing limits the light"
    some(found) => names_just(result.headline, found)
  }

  // A rim that cuts off the tip's beam is named too.
  claim if brightness.limit(bench) is not none
      and beams.from_point(rays.tip, bench, bench.rail.length).fate is :cut_off(part) {
    result.sentences.last() == "No light from the object's tip gets past {part.name()}."
  }

  limit = brightness.limit(bench) else return Finding {
    headline: "Nothing limits the light",
    sentences: ["It meets no lens or opening."],
  }

  var sentences: List<Text> = [what_passes(limit, bench)]
  if takeover(limit) is some(sentence) { sentences.push(sentence) }
  if beams.from_point(rays.tip, bench, bench.rail.length).fate is :cut_off(rim) {
    sentences.push("No light from the object's tip gets past {rim.name()}.")
  }

  Finding { headline: limit_headline(limit), sentences }
}

fn limit_headline(limit: Limit) -> Text {
  claim names_just(result, limit)

  if limit.tied.is_empty() { return "{limit.stop.name()} limits the light" }
  "{listed([limit.stop] + limit.tied)} limit the light equally"
}

fn listed(rims: [Part]) -> Text {
  var names = rims.map(part => part.name())
  last = names.pop() else panic("there's a rim to name")
  if names.is_empty() { last } else { "{names.join(", ")} and {last}" }
}

fn what_passes(limit: Limit, bench: Bench) -> Text {
  if bench.object.is_distant {
    "A beam {units.size(2.0 * limit.widest_aim)} wide gets in from the object's foot."
  } else {
    "The steepest ray to get through leaves the foot at {units.degrees(limit.widest_aim)}."
  }
}

// Says how far the stop can be opened before that stops helping, if it can be opened that far.
fn takeover(limit: Limit) -> Text? {
  next = try limit.runners_up.first()
  (diameter, share) = (F64(try limit.stop.diameter()), try limit.share_of(next))
  if not limit.tied.is_empty() or diameter >= share * F64(parts.widest) { return none }
  outcome =
    "{listed(limit.runners_up)} {if limit.runners_up.size == 1 { "takes" } else { "take" }} over"
  "Widen {limit.stop.name()} past {units.size(diameter / share)}, and {outcome}."
}
