# Thin Lens Bench

This is a web page for a physics teacher who is planning an optics demonstration, and needs to know
where her few lenses should stand. She slides lenses and openings along a rail, and sees where each
image forms, how large it is, whether a screen could catch it, and which rim limits the light. The
page can also find a layout for the picture that she wants.

## Running it

The page has no server. It's written in Stet, whose pages are experimental, and it has been tried
only in Chromium. Run these from the top of the project:

    stet run --watch    # serves the page, prints its address, and needs Node 22.15 or later
    stet prove          # proves the claims
    stet test           # runs the tests, some of them in Chromium
    stet release        # writes the site to site/dist

## An example

She has a candle that's 2 cm tall, and one lens with a focal length of 10 cm that's 4 cm across. She
wants to show the class a picture of the candle that's 4 cm tall.

1. She opens the page, presses **Demonstrations**, and chooses **Empty bench**. The candle stands
   alone at 10.0 cm.
2. She presses **Converging lens**, above the drawing. The panel below is now headed "Lens A".
3. There she types `10` in **Focal length** and `4` in **Diameter**, and presses Enter after each.
4. She types `4` in **Picture height**, and presses **Find layouts**. The page lists one:
   "Lens A at 25.0, screen at 55.0 cm. Inverted, 4.0 cm tall."
5. She presses that entry. The lens moves, a screen is added, and the rays meet on it.

The page now says "The final image is at 55.0 cm" and "Lens A limits the light". Under "On the
screen", it says "Sharp" and "Inverted, 4.0 cm tall." The table of "Bench positions" has the object
at 10.0 cm, Lens A at 25.0 cm and the screen at 55.0 cm. She can **print** that to take to class, or
**copy a link** to it, by the buttons at the top.

From there she can drag anything in the drawing, and watch the images follow. The other
demonstrations include a projector, two cameras, two telescopes and a microscope.

## How far the proofs go

Each subject below gives its rules, and then says what's proved of them and what's only tested. A
proof covers every input, and a test covers only those that it tries. The code for the rules is in
site/src/rules, and the names in parentheses say where the claims are. These gaps apply throughout:

- The proofs stop at the answers that those files work out. It's only tested that the page shows
  them, and that its controls ask for the right thing. The tests read back the example above, a
  bench of all eleven parts that was worked by hand, and 40 crowded ones.
- It's only tested that nothing stops with an error.
- The proofs take some small helpers on trust, so those are only tested too. Among them are writing
  a number as text (units.stet), `Object.start` and `Limit.is_set_by`.
- Wherever a proof speaks of "Sharp", it means what the screen's panel says. The blur behind that
  grade, and whether the screen counts as on the image, are only tested.
- Any rule that isn't said to be proved is at most tested.

## The rules

### The bench and the box

- Lengths are whole millimeters. There can be six lenses, four openings and one screen, on a rail of
  up to 2 m. Focal lengths are 2 to 100 cm of either sign, and diameters are 0.1 to 10 cm.
- Nothing can share a place or pass the object, so lenses "in contact" are 1 mm apart.
- Delete removes the selected part, unless the keyboard is in a field, an open menu or the box.
- The box keeps the lenses that are off the rail. She puts one there from the first panel, and it's
  put back where a new lens would go.
- A boxed lens keeps its letter and counts toward the six. It bends no light, and isn't in the
  drawing, the report, a printout or an earlier bench's title.
- The box is part of its bench. It's empty in a demonstration, and in a saved bench or a link that's
  older than the box.

**It's proved** that no two parts share a name or a place, and that all are beyond the object.
Adding, changing or removing a part leaves the others alone. A part is refused only if its place
isn't free, or there's no such part to be had (`Bench`, `parts.names_differ`). After she boxes a
lens or puts it back, she has the same lenses, with the same letters, focal lengths and diameters.
Each is on the rail or in the box, once (`Bench`, `Bench.put_in_box`, `Bench.put_back`).

**It's only tested** that Delete does as it should, and that the box is saved and linked.

### Rays

- A ray stops at the first rim or plate that blocks it. Each lens is set in an opaque plate, so a
  ray that misses the glass stops. One that grazes a rim, to within a picometer, gets through.
- The screen stops all light. Lenses beyond it are still listed, with the images that they'd form
  without it, but no rim beyond it is said to limit the light, and no dashed line sets out from
  there.
- There's no diffraction or aberration.

**It's proved** that a ray goes straight from part to part, in order, and that only lenses turn it.
It passes each only by its hole, and ends on the first solid thing. Its path is worked out in
floating point (`rays.follow`).

**It's only tested** which rays are drawn, and where the shaded beams and the dashed lines go.

### Images

- Images are where the lens equation, 1/u + 1/v = 1/f, puts them.
- An image is "at infinity" if the light leaves its lens exactly parallel, and otherwise "almost at
  infinity" if it's over 20 m from its lens. Either gets words in place of a position, and an angle
  in place of a height.
- One that's almost at infinity is still real or virtual, and the way up that it would be where it
  forms. One at infinity is the way up that it looks through the lens.
- Nothing is given a huge number. A size over 20 m is written as "over 20 m", and a magnification
  over 1000× as "over 1000×".
- A screen could catch an image just when it's real, it's within 20 m and no lens comes first. One
  that's just on an opening can be caught, since a card can be held there.

**It's proved** that:

- A ray from the object's foot is followed exactly, and each lens bends it by the lens equation.
  Each image is where that ray, carried forward or back, crosses the axis, to the nearest
  millimeter. The captions, the summary and the report give that position. The captions and the
  report also rightly call it real or virtual, unless it's at infinity or in its lens
  (`axial.crossings`, `axial.obeys_the_lens_equation`, `images.formed_by`, `wording.nature`).
- An image is at or almost at infinity just when the rule says, going by that ray. It then gets
  words and an angle in its caption, the summary and the report. The next lens's object distance is
  in words too (`images.locate`, `Image`, `captions.of_images`, `summary.final_image`,
  `report.lens_rows`).
- The report says that a screen could catch an image just when the rule says, going by the image's
  rounded position. The reason that's chosen for a "No" is true (`images.try_to_catch`,
  `wording.catching`, `report.lens_rows`).

**It's only tested** that each image has the right size and way up, against the textbook's method
and traced rays, and that nothing else on the page has a huge number. The words for each "No" are
only tested too, as are the summary's "real" or "virtual" and its answer on catching.

### The rim that limits the light

- Brightness is judged for the object's foot, which is on the axis, so the rim that's named is the
  aperture stop. It may be a lens's.
- Rims that tie are all named, and so is one that cuts off the tip.

**It's proved** that, of the rims with no screen in front of them, the summary's headline and the
table of positions name the one that passes the narrowest beam from the object's foot, or all that
tie. The runners-up are the narrowest of the rest (`brightness.limit`, `summary.light`,
`report.position_rows`).

**It's only tested** how wide the beam is and how much of each rim it fills, against traced rays.
The sentence on where the runners-up take over is only tested too, as is finding a rim that cuts off
the tip.

### The report

The report lists each lens exactly once, in the order that light meets it, and the bench positions.

**It's proved** that it names just the lenses on the rail, once each, from left to right
(`report.lens_rows`). The object and each part have a row with their position, in the light's order,
and each part's row has its gap from the one before (`report.position_rows`).

**It's only tested** that the parts are rightly described, and that the tables stay in that order
during a drag and can't be sorted.

### The picture on the screen

- The screen's panel goes by the lit share, which is the part of the object's height, from its foot
  up, from which any light reaches the screen. The picture's height is that part's, and the sketch
  frames it and shows no more. If that isn't the whole object, the panel gives it to the nearest
  percent, from "Under 1%" to 99%.
- The drawing, its captions, the summary and the report go by the whole object.
- A picture is "Sharp" if the screen is on the image, however small the picture, or if its blur is
  at most 3% of its height. It's "A little soft" up to 15%, "Blurred" up to 100%, and then "Only a
  glow", which has no size.
- The sketch's brightness and fading edges are rough.

**It's proved** that, once it has found how much of the object is lit, the panel gives the height of
just that part. It grades the blur against that height, unless the screen is on the image
(`picture.on_screen`).

**It's only tested** how much is lit and how tall the whole picture is, against traced rays.

### Advice on focusing

- The first panel says where the selected thing should stand to focus the screen, or with no screen,
  to send the image to infinity. Those places are the green dots on the rail. Each is the nearest
  free millimeter to an exact focus.
- The screen is offered the images that it could catch, but not one that an opening is standing on.
- If there's no exact focus on the screen, "Sharp enough from" gives the free millimeter in front of
  the screen with the narrowest blur, of those from which the panel would say "Sharp". Blurs within
  a billionth of each other tie, and the leftmost wins. Only if there's no such place does the
  advice say that moving something won't focus the screen.
- With no lens, a place that's sharp enough is offered for the object if a pinhole allows it, and
  otherwise there's no advice.
- The advice on infinity offers no near miss, even from a place that would give "almost at
  infinity".

**It's proved** that the advice says that a move won't focus the screen only if none of the places
on its shortlist is "Sharp" (`focusing.advise`). **It's checked on every call** that a place is
"Sharp" by the panel before it's offered as "Sharp enough".

**It's only tested** that the exact places are right. It's only tested too that the shortlist leaves
out no sharp place and that the narrowest blur is chosen, against the panel at every millimeter.

### Finding a layout

She gives the height of the picture that she wants, from 0.1 to 100.0 cm, and its way up. If her
screen is clamped, she first turns on "Keep the screen where it is". That switch is off when the
page opens, and isn't saved or linked. While there's no screen, it stays as she left it, but is
disabled and has no effect.

A layout meets all of these:

- It has one or two lenses, from the rail or the box, at whole millimeters in front of the screen.
  The object, the rail and the openings stay as they are.
- A kept screen stays where hers stands. Any other goes on the last image, as the report rounds it.
- Each lens and the screen is at least 3.0 cm from every other part and from the object, or from 0.0
  if that's distant. But a kept screen may be as near an opening as she has put it.
- By the screen's panel, the picture is "Sharp", the whole object shows, the way up is as asked, and
  the unrounded height is within 5% of the one asked for, to a picometer.

The list has the best layout for each choice of lenses and order, and five at most. Of lenses with
the same focal length and diameter, the earliest letters are used. These decide which is better, in
turn:

1. It has fewer lenses.
2. Its blur is narrower. A screen that's on the image, as the report rounds it, counts as having
   none, so this matters only for a kept screen. Blurs within a billionth of each other tie.
3. Its height is nearer, once that's rounded to whole millimeters, with a half going up.
4. A wider beam from the tip reaches the screen, as a range of slopes at the object, or of heights
   if that's distant. Widths that differ by a billionth part or less tie.
5. Its screen is further left, then its first lens, then its second, and then its letters are
   earlier.

If no layout meets the rules, the page says "No layout of one or two lenses gives that picture",
followed by "with the screen where it is" if that's kept. It adds "Some would, but they cut off part
of the object." if only that stands in the way. That sentence judges a cut-off picture's size and
blur by the height that the whole picture would have. The panel goes by the part that shows, so it
might call the same picture "A little soft".

Pressing an entry sets it up, as one step to undo. It adds a screen if there's none, and boxes the
other lenses.

The list shows only while the object, the rail, the openings and her set of lenses are as they were
when she asked, so an undo can bring it back. Moving or boxing a lens leaves it. Moving, adding or
removing the screen leaves it only if the switch is off, so with that on, an entry that adds a
screen takes the list away. Editing the question or turning the switch takes it away too.

The page waits for a search. Six lenses on the 2 m rail usually take under half a second. The
slowest that was timed by hand took 1.2 s, or 1.7 s with the screen kept.

A search has to be as quick as it was at commit 6109fcf, with the switch on or off, whatever she has
asked since the page was loaded. **That's only timed by hand,** by the median of nine runs of the
released page in Chromium, with the two versions taking turns. Within 10% counts as the same. After
a change to the sweep, time each kind of search on a fresh page and after the other kind. Use
`open_kit`'s benches in finder.tests, a distant object, and 1 mm lenses with a pinhole.

**It's proved** that:

- Pressing an entry gives a "Sharp", whole picture, with the height and way up that the entry says.
  It's refused if the object, the rail, the openings or her set of lenses differ from when she asked
  (`layouts.Offer`, `Answer.set_up`).
- Pressing an entry never loses, copies or alters a lens, and leaves the object, the rail and the
  openings alone (`Bench`, `Answer.set_up`).
- If she asked with the switch on, pressing an entry either leaves the screen where it stands or is
  refused. That holds even if she has since moved or added the screen (`sweep.best_layout`,
  `Answer`, `Answer.set_up`).
- The page says that there's no layout just when its search finds none (`layouts.find`).

**It's checked on every search** that each layout passes the screen's panel, which does its own
sums. The search stops with an error unless the picture is "Sharp", whole, the right way up and near
enough in height (`layouts.find`).

**It's only tested** that:

- The search misses nothing, the list is in order, and the sentence on cutting off is right. These
  are compared with a slow model that tries every layout, with the screen kept and not. That's done
  for one lens on any rail, and for two mostly with the object near the rail's end. On long rails,
  layouts picked at random are never missed.
- For a kept screen, the quick first look passes every place that will do, and few that won't.
- The lenses and the screen go where the entry says, the holders have room, and what counts as near
  enough and the right way up is as above.
- The page passes on the switch when she asks, and the list stays and goes when it should.

### Dragging

- She can drag the candle, a lens, an opening or the screen. Dragging F or F′ changes a focal
  length, and pulling it through its lens makes that diverge. The small arrows change a diameter or
  the candle's height. Tab and the arrow keys work too, and Shift gives single millimeters.
- A press or a finger takes the nearest handle that's in reach, and what lights up under the mouse
  is what a press would take.
  - Arrows and focal points come before parts and the candle.
  - Among either kind, the selected thing's handle wins if the press is within 4 pixels of it. So
    she can select any of several lenses in contact, and then drag it.
  - The distance to a part is measured along the rail, to its position, which for the screen is its
    front face.
  - A tie goes to the selected one, and then to the one that's drawn on top.
  - Focal points that coincide can be taken by their letters.

**It's proved** that, given where the handles are, a press on a part always takes something. It
never takes a part that's farther along the rail, unless that's selected and within 4 pixels. Arrows
and focal points that are in reach come first, and the same rule chooses among them (`reach.taken`).

**It's only tested** where the handles are, where the press is, how far that is from an arrow, a
focal point or its letter, and what a drag does to its handle. Presses in huddles of parts are
compared with the shapes that Chromium draws. A drag's speed was measured by hand.

### Typing

A field takes the number that she entered or refuses it, and never takes a different one. Every
field, "Picture height" among them, goes by all that's left in it, in any browser:

- "−" and "–" are minus signs. The field's own unit may follow the number, as "cm", or as "degrees"
  or "°". Spaces around the number and the unit are ignored, but not one after the sign.
- A comma is the decimal point if the number has no other point or comma, and just one digit follows
  it. Any other comma or stray character gets "Focal length takes a plain number, such as 7.5.",
  under that field's name.
- It takes trailing zeros, a plus sign and an exponent, and refuses a number that's finer than
  tenths.
- After a refusal, "Picture height" is cleared, and any other field goes back to its number.
- The up and down keys go to the next tenth. It has no arrows to click, and a phone shows its whole
  keyboard, which has a minus sign.
- It shows its whole number in any window that's at least 360 pixels wide.

**All of this is only tested.** Every entry of up to five keys, out of ten that include each mark
and minus sign, is compared with a slow model, and every length reads back as the report writes it.
Each field is also tried with odd spellings and stray characters, typed and pasted, in English and
German. The windows that are tried are from 360 to 1500 pixels wide.

### The drawing and the window

- The drawing reaches 5.5 cm from the axis. If an image from 0.0 to the rail's end, real or not,
  would run off it and is at most 20.0 cm tall by its caption, all heights shrink until the tallest
  such image just clears the carriers.
- The scale changes when a drag ends, and not during it.
- As heights shrink, the small arrows stand further from what they move, to keep clear of the focal
  points.
- In a short window, Help opens scrolled down.

**None of this is proved.** The drawing's scale is only tested.

### Undo, saving and links

- Undo goes back 1,000 steps, until the page is reloaded or another tab changes the bench.
- The bench is kept in the browser. A browser that's killed may lose its last changes. With storage
  full or blocked, the page says "Your changes couldn't be saved on this device."
- A bench from storage or a link is checked when it's opened, and refused if it breaks one of
  `Bench`'s claims, as when two parts share a place. A saved bench that can't be read gives way to
  the first demonstration.
- "Earlier benches" lists each bench that a demonstration, a link or that menu has replaced, unless
  it's an unchanged demonstration. The list outlasts a reload. The newest is first, but a bench
  that's already there keeps its place.
- Earlier benches are listed by their lenses' focal lengths and positions. They have no names and
  aren't deleted, so their menu only grows.

**It's proved** that adding to "Earlier benches" loses none that were there, and adds the new one
unless that's taken for an unchanged demonstration (`Earlier.keep`).

**It's only tested** which benches are taken for those, that the page adds each one and saves the
list, and that undo, saving and links work. Links from a page that's served in a folder were tried
by hand, since the tests can't serve one.

## Stet's parts

The page uses the starter's look, icons, extra/data_table, extra/undo, and the dialog, menus,
shortcuts, toasts and tooltips widgets. These might have fitted, and were left out:

- extra/zoomable takes drags and the arrow keys to pan, and here those move the parts. The rail's
  length sets the scale, and on a phone the drawing scrolls.
- extra/sortable puts rows in order, but a part has a measured position, from which the order
  follows.
- extra/panes and tabs would resize or hide panels that are meant to be watched during a drag.
- combobox is for picking by typing, and ten demonstrations fit in a menu.
