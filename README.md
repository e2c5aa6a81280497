# Thin Lens Bench

A web page for planning a classroom optics demonstration. Slide lenses and openings along a rail,
and see where each image forms, how large it is, whether a screen could catch it, and which rim
limits the light. It has no server. It's written in Stet, whose pages are experimental, and it has
been tried only in Chromium.

    stet run --watch    # serves the page, and needs Node 22.15 or later
    stet prove          # proves the claims
    stet test           # runs the tests, some of them in Chromium
    stet release        # writes the site to site/dist

## Using it

- **Drag** the candle, a lens, an opening or the screen. Drag F or F′ to change a focal length, and
  through its lens to make that diverge. The small arrows change a diameter or the candle's height.
  Tab and the arrow keys work too, and Shift gives single millimeters.
- **Type in your own lenses** in the first panel. It also says where the selected thing should stand
  to focus the screen, or with no screen, to send the image to infinity. Those places are the green
  dots on the rail.
- **Demonstrations** has a projector, two cameras, two telescopes, a microscope and more.
- **Print** the setup, or **copy a link** to it. The bench is kept in the browser, and changes can be
  undone until the page is reloaded or another tab changes the bench.

## The rules, and what's proved

The rules are in site/src/rules, which has no vars or views. The proofs are about calls that return.
That none of them panics is only tested, and so are the small helpers that the claims use, such as
`Part.is_lens` and `Part.name`.

| Rule | Proved | Only tested |
|-|-|-|
| A ray stops at the first rim or plate that blocks it. | A traced ray meets the parts in order, passes each only by its hole, and ends on the first solid thing that it meets (`rays.follow`). | The heights at which it meets them, the shaded beams, and the drawing. |
| An image at infinity is described that way, and never given a huge number. | An image is at infinity just when the ray that locates it leaves the lens exactly parallel to the axis. One that's over 20 m from its lens has no distance or height, and the report has words for its place and distance (`images.locate`, `images.image_at`, `report.lens_row`). | The captions, the summary and the report's other columns. |
| The report lists each lens exactly once, in the order that light meets it. | The report's rows name exactly the bench's lenses, from left to right. No two parts share a name or a place, and all are beyond the object (`report.lens_rows`, `Bench`). | That the table draws those rows. |
| Images are where the lens equation puts them. | Each lens bends the locating ray by 1/u + 1/v = 1/f exactly, and its crossing of the axis is found to the nearest millimeter (`AxialRay.bent_by`, `images.locate`). | Carrying that ray from the object and between lenses, and the images' sizes, against the textbook's method on generated benches. |
| A screen could catch an image just when it's real and no lens comes first. | That, for the place that was found (`images.try_to_catch`). | The reason given for a "No". |
| The rim that's named passes the least light. | Of the rims that are measured, none is tighter than the one that's chosen (`brightness.tightest`). | Finding and measuring the rims, against traced rays on generated benches, and naming ties. |

Everything else is only tested: dragging, typing, undo, saving, links, the advice on where to stand,
and the sketch of the screen.

## What the brief left open

- Lengths are whole millimeters. There can be six lenses, four openings and one screen, on a rail of
  up to 2 m. Focal lengths are 2 to 100 cm of either sign, and diameters are 0.1 to 10 cm.
- Nothing can share a place or pass the object, so lenses "in contact" are 1 mm apart.
- Each lens is set in an opaque plate, so a ray that misses the glass stops. One that grazes a rim,
  to within a picometer, gets through.
- An image that's more than 20 m from its lens is "almost at infinity". Like one at infinity, its
  size is given as an angle.
- Brightness is judged for the object's foot, which is on the axis, so the rim that's named is the
  aperture stop. It may be a lens's. Rims that tie are all named, and so is one that cuts off the tip.
- The screen stops all light. Lenses beyond it are still listed, with the images that they'd form
  without it, but no rim beyond it is said to limit the light.
- A picture is sharp if the screen is on the image, or if its blur is at most 3% of its height. The
  sketch's brightness and fading edges are rough. There's no diffraction or aberration.

## Stet's parts

It uses the starter's look, icons, extra/data_table, extra/undo, and the dialog, menus, shortcuts,
toasts and tooltips widgets. These might have fitted, and were left out:

- extra/zoomable takes drags and the arrow keys to pan, and here those move the parts. The rail's
  length sets the scale, and on a phone the drawing scrolls.
- extra/sortable puts rows in order, but a part has a measured position, from which the order follows.
- extra/panes and tabs would resize or hide panels that are meant to be watched during a drag.
- combobox is for picking by typing, and ten demonstrations fit in a menu.
