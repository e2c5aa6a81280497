# Thin Lens Bench

A web page for planning a classroom optics demonstration. Slide lenses and openings along a rail,
and see where each image forms, how large it is, whether a screen could catch it, and which rim
limits the light. It has no server. It's written in Stet, whose pages are experimental, and it has
been tried only in Chromium.

    stet run --watch    # serves the page, and needs Node 22.15 or later
    stet prove          # proves the claims
    stet test           # runs the tests, some of them in Chromium
    stet release        # writes the site to site/dist

## Using it

- **Drag** the candle, a lens, an opening or the screen. Drag F or F′ to change a focal length, and
  through its lens to make that diverge. The small arrows change a diameter or the candle's height.
  Tab and the arrow keys work too, and Shift gives single millimeters.
- **Where parts stand close,** a press or a finger takes the nearest one in reach, the candle among
  them. But the selected one wins if the press is within 4 pixels of it, so select any of several
  lenses in contact, and then drag it. Arrows and focal points come before parts, and the same rule
  chooses among them. Focal points that coincide can be taken by their letters.
- **Delete** removes the selected part, unless the keyboard is in a field, an open menu or the box.
- **Type in your own lenses** in the first panel. It also says where the selected thing should stand
  to focus the screen, or with no screen, to send the image to infinity. Those places are the green
  dots on the rail. Each is the nearest free millimeter to an exact focus. If there's none, it
  offers a place that's "Sharp enough".
- **Find layouts** takes the height of the picture that you want, and its way up, and lists up to
  five ways to get it with one or two of your lenses. Press one to set it up. If your screen is
  clamped, turn on "Keep the screen where it is" first.
- **The box** keeps the lenses that are off the rail. Put one there from the first panel.
- **Demonstrations** has a projector, two cameras, two telescopes, a microscope and more.
- **Print** the setup, or **copy a link** to it. The bench is kept in the browser, and changes can be
  undone until the page is reloaded or another tab changes the bench.
- **Earlier benches** lists each one that a demonstration, a link or that menu has replaced, newest
  first, even after a reload, by its lenses' focal lengths and positions. It leaves out
  demonstrations that weren't changed.

## The rules, and what's proved

The rules are in site/src/rules, and the names in parentheses say where each one's claims are. These
gaps apply to all of them:

- The proofs stop at the answers that those files work out. That the page shows them, and that its
  controls ask for the right thing, is only tested. The tests read back a bench of all eleven parts
  that was worked by hand, and 40 crowded ones.
- That nothing stops with an error is only tested.
- The proofs take some small helpers on trust, so those are only tested too. Among them are writing
  a number as text (units.stet), `Object.start` and `Limit.is_set_by`.
- Wherever a proof speaks of "Sharp", it means what the screen's panel says. The blur behind that
  grade, and whether the screen counts as on the image, are only tested.

**A ray stops at the first rim or plate that blocks it.**
- Proved: a ray goes straight from part to part, in order, and only lenses turn it. It passes each
  only by its hole, and ends on the first solid thing. Its path is worked out in floating point
  (`rays.follow`).
- Only tested: which rays are drawn, the shaded beams and the dashed lines.

**Images are where the lens equation puts them.**
- Proved: a ray from the object's foot is followed exactly, and each lens bends it by
  1/u + 1/v = 1/f. Each image is where that ray, carried forward or back, crosses the axis, to the
  nearest millimeter. The captions, the summary and the report give that position. The captions and
  the report also rightly call it real or virtual, unless it's at infinity or in its lens
  (`axial.crossings`, `axial.obeys_the_lens_equation`, `images.formed_by`, `wording.nature`).
- Only tested: each image's size and way up, against the textbook's method and traced rays, and the
  summary's "real" or "virtual".

**An image at infinity is described that way, and never given a huge number.**
- Proved: an image is "at infinity" just when the light from the object's foot leaves its lens
  exactly parallel. Any other is "almost at infinity" just when it's over 20 m from its lens. Either
  gets words in place of a position, and an angle in place of a height, in its caption, the summary
  and the report. The next lens's object distance is in words too (`images.locate`, `Image`,
  `captions.of_images`, `summary.final_image`, `report.lens_rows`).
- Only tested: that nothing else on the page has a huge number. A size over 20 m is written as "over
  20 m", and a magnification over 1000× as "over 1000×".

**A screen could catch an image just when it's real, it's within 20 m and no lens comes first.**
- Proved: the report says "Yes" just then, going by the image's rounded position. The reason that's
  chosen for a "No" is true (`images.try_to_catch`, `wording.catching`, `report.lens_rows`).
- Only tested: the words for each reason, and that the summary gives the same answer.

**The report lists each lens exactly once, in the order that light meets it.**
- Proved: it names just the lenses on the rail, once each, from left to right. No two parts share a
  name or a place, and all are beyond the object. Adding, changing or removing a part leaves the
  others alone. A part is refused only if its place isn't free, or there's no such part to be had
  (`report.lens_rows`, `parts.names_differ`, `Bench`).
- Only tested: that the table stays in that order during a drag, and can't be sorted.

**The bench positions are listed.**
- Proved: the object and each part have a row with their position, in the light's order. Each part's
  row has its gap from the one before (`report.position_rows`).
- Only tested: the descriptions.

**The rim that's named passes the least light.**
- Proved: of the rims with no screen in front of them, the summary's headline and the table of
  positions name the one that passes the narrowest beam from the object's foot. If several tie, they
  name them all. The runners-up are the narrowest of the rest (`brightness.limit`, `summary.light`,
  `report.position_rows`).
- Only tested: the beam's width and how much of each rim it fills, against traced rays. Also the
  sentence on where the runners-up take over, and finding a rim that cuts off the tip.

**The screen's panel never counts a part of the object whose light doesn't reach the screen.**
- Proved: once it has found how much of the object is lit, the panel gives the height of just that
  part. It grades the blur against that height, unless the screen is on the image
  (`picture.on_screen`).
- Only tested: finding how much is lit, and the whole picture's height, against traced rays.

**The advice never says that moving something won't focus the screen, if a free place in front of
the screen would be "Sharp".**
- Proved: it says so only if none of the places on its shortlist is "Sharp" (`focusing.advise`).
- Checked on every call: a place that's offered as "Sharp enough" is put to the panel first.
- Only tested: that the shortlist leaves out no sharp place, and that the narrowest blur is chosen,
  against the panel at every millimeter.

**Any layout on offer, when pressed, gives the picture that its entry promised, "Sharp" and whole.**
- Checked on every search: each layout is put to the panel. The search stops with an error unless
  the picture is "Sharp", whole, the right way up and near enough in height (`layouts.find`).
- Proved: pressing an entry gives a "Sharp", whole picture, with the height and way up that the
  entry says. It's refused if the object, the rail, the openings or her set of lenses differ from
  when she asked (`layouts.Offer`, `Answer.set_up`).
- Only tested: that the lenses and the screen go where the entry says, and that the holders have
  room. Also what counts as near enough and the right way up, and when the list stays and goes.

**The page never says that there's no layout when one meets the rules.**
- Proved: it says so just when its search finds none (`layouts.find`).
- Only tested: that the search misses nothing, the order of the list, and the sentence on cutting
  off. These are compared with a slow model that tries every layout, with the screen kept and not.
  That's done for one lens on any rail, and for two mostly with the object near the rail's end. On
  long rails, layouts picked at random are never missed.

**While "Keep the screen where it is" is on, pressing an entry never moves the screen.**
- Proved: if she asked with the switch on, pressing an entry either leaves the screen where it
  stands or is refused. That holds even if she has since moved or added the screen
  (`sweep.best_layout`, `Answer`, `Answer.set_up`).
- Only tested: that the page passes on the switch when she asks, and drops the list when she turns
  it. Also that with it off, every list is as it was before there was a switch.

**Boxing a lens, putting it back or choosing a layout never loses, copies or alters a lens.**
- Proved: after each, she has the same lenses, with the same letters, focal lengths and diameters.
  Each is on the rail or in the box, once. A layout also leaves the object, the rail and the
  openings alone (`Bench`, `Bench.put_in_box`, `Bench.put_back`, `Answer.set_up`).
- Only tested: that the box is saved and linked.

**A bench that's replaced goes in "Earlier benches", unless it's an unchanged demonstration.**
- Proved: adding to the list loses none that were on it, and adds the new one unless that's taken
  for an unchanged demonstration (`Earlier.keep`).
- Only tested: telling which benches those are, and that the page adds each one and saves the list.

**A press on a part, clear of arrows and focal points, never takes a farther one, unless that's
selected and within 4 pixels.**
- Proved: given where the handles are, a press on a part always takes something, and never a part
  that's farther along the rail, with that exception. Arrows and focal points that are in reach come
  first, and the same rule chooses among them (`reach.taken`).
- Only tested: where the handles are, where the press is, and how far that is from an arrow, a focal
  point or its letter. Presses in huddles of parts are compared with the shapes that Chromium draws.

**A field takes the number that she entered or refuses it, and never takes a different one.**
- Only tested: every entry of up to five keys, out of ten that include each mark and minus sign, is
  compared with a slow model, and every length reads back as the report writes it. Each kind of field
  is also tried with odd spellings and stray characters, typed and pasted, in English and German.

A bench from storage or a link is checked when it's opened, and refused if it breaks one of
`Bench`'s claims, as when two parts share a place.

Everything else is only tested: what a drag does to its handle, Delete, undo, saving, links, the
drawing's scale, the exact places in the advice, and that each field shows its whole number in
windows from 360 to 1500 pixels wide.

Links from a page that's served in a folder were tried by hand, since the tests can't serve one.
Speed was measured by hand too, for a drag and a search. The slowest search took 1.2 s for six
lenses on the 2 m rail, or 1.7 s with the screen kept, and the page waits for it.

## Other rules and limits

- Lengths are whole millimeters. There can be six lenses, four openings and one screen, on a rail of
  up to 2 m. Focal lengths are 2 to 100 cm of either sign, and diameters are 0.1 to 10 cm.
- Every field, "Picture height" among them, goes by all that's left in it, in any browser:
  - "−" and "–" are minus signs. The field's own unit may follow the number, as "cm", or as
    "degrees" or "°". Spaces around the number and the unit are ignored, but not one after the sign.
  - A comma is the decimal point if the number has no other point or comma, and just one digit
    follows it. Any other comma or stray character gets "Focal length takes a plain number, such as
    7.5.", under that field's name.
  - It takes trailing zeros, a plus sign and an exponent, and refuses a number that's finer than
    tenths.
  - The up and down keys go to the next tenth. It has no arrows to click, and a phone shows its
    whole keyboard, which has a minus sign.
  - It shows its whole number in any window that's at least 360 pixels wide.
- Nothing can share a place or pass the object, so lenses "in contact" are 1 mm apart.
- A press's distance from a part is measured along the rail, to the part's position, which is the
  screen's front face. A tie goes to the selected one, and then to the one that's drawn on top. What
  lights up under the mouse is what a press would take.
- Each lens is set in an opaque plate, so a ray that misses the glass stops. One that grazes a rim,
  to within a picometer, gets through.
- An image that's more than 20 m from its lens is "almost at infinity". Like one at infinity, its
  size is given as an angle, and no screen is said to catch it. But it's still real or virtual, and
  the way up that it would be where it forms. One at infinity is the way up that it looks through the
  lens.
- An image that's just on an opening can be caught, since a card can be held there. The page's own
  screen can't stand there, so the advice doesn't offer that place.
- Brightness is judged for the object's foot, which is on the axis, so the rim that's named is the
  aperture stop. It may be a lens's. Rims that tie are all named, and so is one that cuts off the tip.
- The screen stops all light. Lenses beyond it are still listed, with the images that they'd form
  without it, but no rim beyond it is said to limit the light, and no dashed line sets out from there.
- The screen's panel goes by the lit share: the part of the object's height, from its foot up, from
  which any light reaches the screen. The picture's height is that part's, and the sketch frames it
  and shows no more. If that isn't the whole object, the panel gives it to the nearest percent, from
  "Under 1%" to 99%. The drawing, its captions, the summary and the report go by the whole object.
- A picture is "Sharp" if the screen is on the image, however small the picture, or if its blur is at
  most 3% of its height. It's "A little soft" up to 15%, "Blurred" up to 100%, and then "Only a
  glow", which has no size. The sketch's brightness and fading edges are rough. There's no
  diffraction or aberration.
- "Sharp enough from" is the free millimeter in front of the screen with the narrowest blur, of
  those from which the panel would say "Sharp". Blurs within a billionth of each other tie, and the
  leftmost wins. With no lens, that's offered for the object if a pinhole allows it, and otherwise
  there's no advice.
- The advice on infinity offers no near miss, even from a place that would give "almost at infinity".
- A boxed lens keeps its letter and counts toward the six. It bends no light, and isn't in the
  drawing, the report, a printout or an earlier bench's title. It's put back where a new lens would
  go. The box is part of its bench, and is empty in a demonstration and in an older bench or link.
- A layout has one or two lenses, from the rail or the box, at whole millimeters, and the screen at
  the last one's image as the report rounds it. The object, the rail and the openings stay as they
  are. Each lens and the screen is at least 3.0 cm from every other part and from the object, or
  from 0.0 if that's distant. By the screen's panel, the whole object shows, the way up is as asked,
  and the unrounded height is within 5% of the one asked for (0.1 to 100.0 cm), to a picometer.
- The list has the best layout for each choice of lenses and order, five at most. Of lenses with the
  same focal length and diameter, the earliest letters are used. Better means, in turn:
  1. Fewer lenses.
  2. A nearer height, once that's rounded to whole millimeters, with a half going up.
  3. A wider beam from the tip reaching the screen, as a range of slopes at the object, or of
     heights if that's distant. Widths that differ by a billionth part or less tie.
  4. The screen further left, then the first lens, then the second, and then earlier letters.
- With no layout, "Some would, but they cut off part of the object." is added if only that stands in
  the way. It goes by the height that the whole picture would have, and not by the part that shows.
- "Keep the screen where it is" is off when the page opens, and isn't saved or linked. With no
  screen, it's disabled and has no effect. While it's on, those rules change in these ways alone:
  - A layout's screen is where hers stands, with the lenses in front of it, so pressing an entry
    never moves it. It may be as near an opening as she has put it.
  - The screen needn't be on the last image, so long as its panel says "Sharp".
  - After fewer lenses, and before a nearer height, a narrower blur is better. A screen that's on
    the image, as the report rounds it, has none. Blurs within a billionth of each other tie.
  - "No layout of one or two lenses gives that picture" ends "with the screen where it is."
  - For "Some would, but they cut off part of the object.", a cut-off picture's blur is compared with
    the whole picture's height. The panel goes by the part that shows, so it might call that picture
    "A little soft".
  - The list also hides when the screen is moved, added or removed. The switch stays on, disabled,
    when the screen is removed, so an entry that then adds a screen takes the list away.
- Pressing a layout is one step to undo. It adds a screen if there's none, and boxes the other
  lenses. The list shows only while the object, the rail, the openings and her set of lenses are as
  they were when she asked, so an undo can bring it back. Moving or boxing a lens, or moving the
  screen, leaves it. Editing the question or turning the switch takes it away, and a height that's
  refused is cleared.
- The drawing reaches 5.5 cm from the axis. If an image from 0.0 to the rail's end, real or not,
  would run off it and is at most 20.0 cm tall by its caption, all heights shrink until the tallest
  such image just clears the carriers. The scale changes when a drag ends, and not during it. As
  heights shrink, the small arrows stand further from what they move, to keep clear of the focal
  points.
- Undo goes back 1,000 steps.
- A browser that's killed may lose its last changes. With storage full or blocked, the page says
  "Your changes couldn't be saved on this device."
- A saved bench that can't be read gives way to the first demonstration.
- Earlier benches have no names and aren't deleted, so their menu only grows. A bench that's already
  in "Earlier benches" keeps its place.
- In a short window, Help opens scrolled down.

## Stet's parts

It uses the starter's look, icons, extra/data_table, extra/undo, and the dialog, menus, shortcuts,
toasts and tooltips widgets. These might have fitted, and were left out:

- extra/zoomable takes drags and the arrow keys to pan, and here those move the parts. The rail's
  length sets the scale, and on a phone the drawing scrolls.
- extra/sortable puts rows in order, but a part has a measured position, from which the order follows.
- extra/panes and tabs would resize or hide panels that are meant to be watched during a drag.
- combobox is for picking by typing, and ten demonstrations fit in a menu.
