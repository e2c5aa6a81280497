# Thin Lens Bench

A web page for planning a classroom optics demonstration. Slide lenses and openings along a rail,
and see where each image forms, how large it is, whether a screen could catch it, and which rim
limits the light. It has no server. It's written in Stet, whose pages are experimental, and it has
been tried only in Chromium.

    stet run --watch    # serves the page, and needs Node 22.15 or later
    stet prove          # proves the claims
    stet test           # runs the tests, some of them in Chromium
    stet release        # writes the site to site/dist

## Open questions

- With the screen kept, how sharp must a cut-off picture be, to count for "Some would, but they cut
  off part of the object."? For now its blur is compared with the whole picture's height, as the
  rest of that sentence goes. The panel compares it with the part that shows, so it might call such
  a picture "A little soft".
- Should the switch turn itself off when the screen is removed? For now it stays on, disabled. So an
  entry that then adds a screen takes the list away, since the other entries would move that screen.

## Using it

- **Drag** the candle, a lens, an opening or the screen. Drag F or F′ to change a focal length, and
  through its lens to make that diverge. The small arrows change a diameter or the candle's height.
  Tab and the arrow keys work too, and Shift gives single millimeters.
- **Type in your own lenses** in the first panel. It also says where the selected thing should stand
  to focus the screen, or with no screen, to send the image to infinity. Those places are the green
  dots on the rail. Each is the nearest free millimeter to an exact focus. If there's none, it
  offers a place that's "Sharp enough".
- **Find layouts** takes the height of the picture that you want, and its way up, and lists up to
  five ways to get it with one or two of your lenses. Press one to set it up. If your screen is
  clamped, turn on "Keep the screen where it is" first.
- **The box** keeps the lenses that are off the rail. Put one there from the first panel.
- **Demonstrations** has a projector, two cameras, two telescopes, a microscope and more.
- **Print** the setup, or **copy a link** to it. The bench is kept in the browser, and changes can be
  undone until the page is reloaded or another tab changes the bench.
- **Earlier benches** lists each one that a demonstration, a link or that menu has replaced, newest
  first, even after a reload, by its lenses' focal lengths and positions. It leaves out
  demonstrations that weren't changed.

## The rules, and what's proved

The rules are in site/src/rules, which has no vars or views. Each proof stops at what those files
return, so that the page draws it is only tested. The page tests read back a bench of all eleven
parts that was worked by hand, and 40 crowded ones (site/src/rules/helpers.tests).

| Rule | Proved | Only tested |
|-|-|-|
| A ray stops at the first rim or plate that blocks it. | A traced ray begins as it was launched, goes straight between parts and is turned only by lenses, in floating point. It meets the parts in order, passes each only by its hole, and ends on the first solid thing (`rays.follow`). | Which rays are launched, the shaded beams, the dashed lines and the drawing. Drawn rays are read back with a rim or the screen as each of the first ten parts. |
| An image at infinity is described that way, and never given a huge number. | An image is at infinity just when the ray that locates it leaves the lens exactly parallel to the axis, and otherwise almost there just when it's over 20 m away. Either has no position or height. Its caption, the summary, its row of the report and the next lens's object distance all say so in words, and its size is an angle (`images.locate`, `Image`, `captions.of_images`, `summary.final_image`, `report.lens_rows`). | That a size over 20 m or a magnification over 1000× is written as "over" that, and that nothing else on the page has a huge number. |
| The report lists each lens exactly once, in the order that light meets it. | The report's rows name exactly the bench's lenses, once each, from left to right. No two parts share a name or a place, and all are beyond the object. Adding, replacing or removing a part leaves the others alone, and a part is refused only if its place isn't free or there's no such part to be had (`report.lens_rows`, `parts.names_differ`, `Bench`). | That the table draws those rows, even during a drag, and can't be sorted. |
| The bench positions are listed. | Each part has a row, in the light's order, with its position and its gap from the part or the object before it. The object's row has its position (`report.position_rows`). | The descriptions. |
| Images are where the lens equation puts them. | One ray from the object's foot is carried exactly through every part, and each lens bends it by 1/u + 1/v = 1/f. Each image is where that ray crosses the axis after its lens, to the nearest millimeter, and that's the position in its caption, the summary and the report. Unless it's at infinity or in its lens, its caption and its row call it real if that ray is heading for the axis, and otherwise virtual, however far off it is (`axial.crossings`, `axial.obeys_the_lens_equation`, `images.formed_by`, `wording.nature`). | The images' sizes and which way up they are, against the textbook's method and traced rays on generated benches. |
| A screen could catch an image just when it's real, it's within 20 m and no lens comes first. | That, for the position as rounded, and that the answer begins with "Yes" just then. The reason that's chosen for a "No" is true (`images.try_to_catch`, `wording.catching`). | The words for each reason. |
| The rim that's named passes the least light. | A rim is named just when no screen is in front of it, and no other such rim is smaller for the height of that ray there. So all of a tie are named. The headline and the table of positions name just those. The runners-up are just the tightest of the rest (`brightness.limit`, `summary.light`, `report.position_rows`). | The widest ray and each rim's share of the beam, against traced rays on generated benches. Also the sentence on where the runners-up take over, finding a rim that cuts off the tip, and the marks in the drawing. |
| The screen's panel never counts a part of the object whose light doesn't reach the screen. | The picture's height is the whole height times the lit share that was found, and all four grades compare the blur with that, unless the screen is on the image (`picture.on_screen`). | Finding the share and the whole height, against traced rays on generated benches. Also the blur, the panel's words and the sketch. |
| The advice never says that moving something won't focus the screen when a free place in front of it would be "Sharp". | It says so only if none of the places that were tried, and passed a quick look, is "Sharp". A place that's offered as sharp enough is checked by the panel's own rule on every call (`focusing.advise`). | That every free place is tried, that the quick look rules out no sharp one, and that the narrowest blur is chosen, against the panel at every millimeter of generated benches. |
| Any layout on offer, when pressed, gives the picture that its entry promised, "Sharp" and whole. | Each layout is checked by the screen's panel on every search, which gives up with an error if it isn't "Sharp", whole, the right way up and near enough in height. Its entry ends in the panel's own words. Pressing it gives that very bench, and is refused if the object, the rail, the openings or her lenses have changed since (`layouts.Offer`, `layouts.find`, `Answer.set_up`). | That the check never fails, the positions in an entry, the holders' room, what counts as near enough and the right way up, and when the list stays and goes. |
| The page never says that there's no layout when one meets the rules. | Only that it says so just when the sweep finds none for any of the choices of lenses that it was given (`layouts.find`). | That no choice is left out, that the sweep misses nothing, the order of the list, and the sentence on cutting off. These are compared with a slow model that puts every layout to the panel, for one lens on any rail, and for two mostly with the object near the rail's end. On long rails, layouts picked at random are never missed. |
| While "Keep the screen where it is" is on, pressing an entry never moves the screen. | If the question was asked with the switch on, pressing any of its entries leaves the screen where it stands at that moment, or is refused. That holds even if the screen was moved or added since she asked (`sweep.best_layout`, `Answer`, `Answer.set_up`). | That the page puts the switch in the question, and drops the list when it's turned. The two rows above apply to a kept screen too, and so the order by blur is only tested, against the same slow model. |
| Boxing a lens, putting it back or choosing a layout never loses, copies or alters a lens. | No letter is in two places, on the rail or in the box. After each of those three, she has just the lenses that she had, with the same letters, focal lengths and diameters. A layout also leaves the object, the rail and the openings alone (`Bench`, `Bench.put_in_box`, `Bench.put_back`, `Answer.set_up`). | That the buttons do those things, and that the box is shown, saved and linked. |

Everything else is only tested: dragging, typing, undo, saving, links, the drawing's scale, and the
exact places in the advice. The speed of a drag was measured by hand, and so was a search, whose
slowest case took 1.2 s for six lenses on the 2 m rail, or 1.7 s with the screen kept. The page
waits for it. Adding to the list of earlier benches is proved to lose none (`Earlier.keep`), but
that the page adds each one and saves the list is only tested. The tests can't serve the page from a
folder, so they use other addresses, and links from a folder were tried by hand.

With the switch off, that every list is as it was before there was a switch is only tested, by the
slow model and by lists that are written out. So is that each field shows its whole number, in
windows from 360 to 1500 pixels wide.

The proofs are about calls that return, and that none of them panics is only tested. So is writing a
number as text (units.stet), which the claims share with the code, as they do a few one-line helpers
such as `Object.start` and `Limit.is_set_by`. A bench that comes from storage or a link is checked
against `Bench`'s claims at run time, and refused if it breaks one.

## Other rules and limits

- Lengths are whole millimeters. There can be six lenses, four openings and one screen, on a rail of
  up to 2 m. Focal lengths are 2 to 100 cm of either sign, and diameters are 0.1 to 10 cm.
- A field takes trailing zeros, and refuses a number that's finer than tenths. It also refuses a
  comma that the browser has dropped, so that 3,5 isn't taken for 35. It shows its whole number in
  any window that's at least 360 pixels wide.
- Nothing can share a place or pass the object, so lenses "in contact" are 1 mm apart.
- Each lens is set in an opaque plate, so a ray that misses the glass stops. One that grazes a rim,
  to within a picometer, gets through.
- An image that's more than 20 m from its lens is "almost at infinity". Like one at infinity, its
  size is given as an angle, and no screen is said to catch it. But it's still real or virtual, and
  the way up that it would be where it forms. One at infinity is the way up that it looks through the
  lens.
- An image that's just on an opening can be caught, since a card can be held there. The page's own
  screen can't stand there, so the advice doesn't offer that place.
- Brightness is judged for the object's foot, which is on the axis, so the rim that's named is the
  aperture stop. It may be a lens's. Rims that tie are all named, and so is one that cuts off the tip.
- The screen stops all light. Lenses beyond it are still listed, with the images that they'd form
  without it, but no rim beyond it is said to limit the light, and no dashed line sets out from there.
- The screen's panel goes by the lit share: the part of the object's height, from its foot up, from
  which any light reaches the screen. The picture's height is that part's, and the sketch frames it
  and shows no more. If that isn't the whole object, the panel gives it to the nearest percent, from
  "Under 1%" to 99%. The drawing, its captions, the summary and the report go by the whole object.
- A picture is "Sharp" if the screen is on the image, or if its blur is at most 3% of its height.
  It's "A little soft" up to 15%, "Blurred" up to 100%, and then "Only a glow", which has no size.
  The sketch's brightness and fading edges are rough. There's no diffraction or aberration.
- "Sharp enough from" is the free millimeter in front of the screen with the narrowest blur, of
  those from which the panel would say "Sharp". Blurs within a billionth of each other tie, and the
  leftmost wins. With no lens, that's offered for the object if a pinhole allows it, and otherwise
  there's no advice.
- A boxed lens keeps its letter and counts toward the six. It bends no light, and isn't in the
  drawing, the report, a printout or an earlier bench's title. It's put back where a new lens would
  go. The box is part of its bench, and is empty in a demonstration and in an older bench or link.
- A layout has one or two lenses, from the rail or the box, at whole millimeters, and the screen at
  the last one's image as the report rounds it. The object, the rail and the openings stay as they
  are. Each lens and the screen is at least 3.0 cm from every other part and from the object, or
  from 0.0 if that's distant. By the screen's panel, the whole object shows, the way up is as asked,
  and the unrounded height is within 5% of the one asked for (0.1 to 100.0 cm), to a picometer.
- The list has the best layout for each choice of lenses and order, five at most. Of lenses with the
  same focal length and diameter, the earliest letters are used. Better means, in turn:
  1. Fewer lenses.
  2. A nearer height, once that's rounded to whole millimeters, with a half going up.
  3. A wider beam from the tip reaching the screen, as a range of slopes at the object, or of
     heights if that's distant. Widths that differ by a billionth part or less tie.
  4. The screen further left, then the first lens, then the second, and then earlier letters.
- With no layout, "Some would, but they cut off part of the object." is added if only that stands in
  the way. It goes by the height that the whole picture would have, and not by the part that shows.
- "Keep the screen where it is" is off when the page opens, and isn't saved or linked. With no
  screen, it's disabled and has no effect. While it's on, those rules change in these ways alone:
  - A layout's screen is where hers stands, with the lenses in front of it, so pressing an entry
    never moves it. It may be as near an opening as she has put it.
  - The screen needn't be on the last image, so long as its panel says "Sharp".
  - After fewer lenses, and before a nearer height, a narrower blur is better. A screen that's on
    the image, as the report rounds it, has none. Blurs within a billionth of each other tie.
  - "No layout of one or two lenses gives that picture" ends "with the screen where it is."
  - The list also hides when the screen is moved, added or removed.
- Pressing a layout is one step to undo. It adds a screen if there's none, and boxes the other
  lenses. The list shows only while the object, the rail, the openings and her set of lenses are as
  they were when she asked, so an undo can bring it back. Moving or boxing a lens, or moving the
  screen, leaves it. Editing the question or turning the switch takes it away, and a height that's
  refused is cleared.
- The drawing reaches 5.5 cm from the axis. If an image from 0.0 to the rail's end, real or not,
  would run off it and is at most 20.0 cm tall by its caption, all heights shrink until the tallest
  such image just clears the carriers. The scale changes when a drag ends, and not during it. As
  heights shrink, the small arrows stand further from what they move, to keep clear of the focal
  points.
- A browser that's killed may lose its last changes.
- Earlier benches have no names and aren't deleted, so their menu only grows.

## Stet's parts

It uses the starter's look, icons, extra/data_table, extra/undo, and the dialog, menus, shortcuts,
toasts and tooltips widgets. These might have fitted, and were left out:

- extra/zoomable takes drags and the arrow keys to pan, and here those move the parts. The rail's
  length sets the scale, and on a phone the drawing scrolls.
- extra/sortable puts rows in order, but a part has a measured position, from which the order follows.
- extra/panes and tabs would resize or hide panels that are meant to be watched during a drag.
- combobox is for picking by typing, and ten demonstrations fit in a menu.
