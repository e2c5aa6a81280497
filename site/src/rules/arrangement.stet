// One layout: where its lenses and its screen stand, how it ranks, and the bench that it makes.
import ./bench { Bench }
import ./parts { Lens, Part, Position }
import ./tolerances { is_blurrier, is_wider }

// `blur` is 0 if the screen is on the image, `miss` is as `Wish.miss` gives it, and `beam` is how
// wide a range of the tip's aims gets through.
pub data Layout { lenses: List<Part>, screen: Position, blur: F64, miss: F64, beam: F64 }

pub fn Layout.is_better_than(self, other: Layout) -> Bool {
  if @lenses.size != other.lenses.size { return @lenses.size < other.lenses.size }
  if is_blurrier(@blur, other.blur) or is_blurrier(other.blur, @blur) { return @blur < other.blur }
  if @miss != other.miss { return @miss < other.miss }
  if is_wider(@beam, other.beam) or is_wider(other.beam, @beam) { return @beam > other.beam }
  if @screen != other.screen { return @screen < other.screen }
  for i, lens in @lenses {
    if lens.position != other.lenses[i].position { return lens.position < other.lenses[i].position }
  }

  @lenses.map(lens => lens.number) < other.lenses.map(lens => lens.number)
}

// The two have the same lenses, unaltered, and differ only in where those and the screen are.
pub spec fn is_rearranged(one: Bench, other: Bench) -> Bool {
  one.rail == other.rail
    and one.object == other.object
    and (every lens: Lens { one.owns(lens) == other.owns(lens) })
    and every part: Part {
      part.shape is not :opening(_) or one.parts.has(part) == other.parts.has(part)
    }
}

pub fn arrange(layout: Layout, bench: Bench) -> Bench {
  claim is_rearranged(result, bench) and result.screen()?.position == layout.screen

  var arranged = bench
  for part in bench.parts { arranged.put_in_box(part.id()) }

  if arranged.screen() is some(screen) { arranged.remove(screen.id()) }
  for part in layout.lenses {
    lens = part.lens() else panic("a layout places only lenses")
    if not arranged.put_back(lens, part.position) { panic("her lens has room") }
  }

  _ = arranged.add(:screen, layout.screen) else panic("the screen has room")
  arranged
}
