# Reviews

## 2027-01-08, of 7879387

I used the built page in Chromium, served from a folder. Lengths are in centimeters.

These showed nothing wrong:

- A separate model that tries every layout agreed with all 2,366 searches, half with the screen
  kept, on 1,183 random benches with up to three lenses and four openings, on all three rails. 698
  of those searches had layouts. It also agreed with the screen's grade and height, and with "Sharp
  enough from" and "won't focus".
- The slowest of 460 six-lens searches on the 2 m rail, picked to be slow, took 1.5 s.
- Pressing an entry twice, removing a kept screen, boxing and undoing, a drag off the drawing, two
  tabs, going Back after another tab's change, nine damaged links, 60 earlier benches, and a full
  bench in print styles and at 360 and 1024 pixels.

I didn't try a real phone, or a browser whose decimal mark is a comma.

### Bugs, worst first

Each starts from the first bench, "Two-lens relay", with Lens A selected.

1. **The page's own minus sign is dropped, so a diverging lens becomes a converging one.**
   - Input: add a diverging lens, and copy its focal length, "−15.0 cm", from "Lenses and their
     images". Select Lens A, paste that over its "Focal length", and press Enter.
   - Right: f = −15.0, or a refusal. That's how the page writes the number, and the sign says what
     kind of lens it is.
   - Seen: Lens A is "converging, f = 15.0 cm", with no warning. Typing "−15", or "–12" with a word
     processor's dash, loses the sign too.
2. **A dropped comma makes a number ten times too large, if the field still has its ".0".**
   - Input: in "Focal length", which shows 10.0, delete just the "10", type "7,5", and press Enter.
   - Right: a refusal. README.md says that a field "refuses a comma that the browser has dropped, so
     that 3,5 isn't taken for 35", and "7,5" is refused when it replaces the whole number.
   - Seen: f = 75.0, with no warning. In "Picture height", typing "1,5" over the 4 of 4.0 lists a
     layout for 15.0.
3. **A good number is refused for a comma that she has already erased.**
   - Input: in "Focal length", type "7,5" over the whole number. It shows 75, so select it all, type
     "8", and press Enter.
   - Right: f = 8.0, since that's a plain number within the limits.
   - Seen: "Focal length takes a decimal point, and not a comma.", and f stays 10.0. "Diameter" and
     "Picture height" do the same, the last even if she has left the field in between.

### For the owner to decide

- **Should a layout be offered when only rounding makes it "Sharp"?** A screen within half a
  millimeter of the image is always "Sharp", as the rules say. Take the object at 10.0 and 2.0 tall,
  and one lens with f = 5.0, 10.0 across. Asking for 0.2 gives "Lens A at 62.4, screen at 67.9 cm",
  which the panel calls "Sharp". By hand, its blur is 24% of its height, which is otherwise
  "Blurred". For one 0.1 cm picture, my model gave over 80%.
- **Should a bench that's replaced again move to the top of "Earlier benches"?** Open benches X, Y,
  Z and X again, and then a demonstration. The menu is Z, Y, X, so the one that she just had is
  last. README.md says "newest first".
- **Is undo's limit of 1,000 steps enough?** README.md gives none, and each arrow key is a step. I
  removed Lens B and nudged Lens A 1,010 times, and undo couldn't bring Lens B back.
- **Should she be told when the saved bench can't be read?** With its text cut short by hand, the
  page opened "Two-lens relay" and said nothing.

## 2027-01-08, of 180ba9b

I used the built page in Chromium, and looked where the review above didn't. The code is the same,
so its bugs and questions still stand. Lengths are in centimeters.

These showed nothing wrong:

- A separate model agreed with the page on 1,582 random benches with up to eleven parts, on all
  three rails. It checked both tables' order, each image's place, size, way up and whether it can be
  caught, the rim that limits the light (26 ties), the one that takes over, and the one that cuts
  off the tip. It also checked the "Best focus" places, in 4,773 pieces of advice.
- On those benches, each of the 34,954 rays that were drawn stopped at the first solid thing.
- A full bench printed to PDF, from a wide window and from a narrow one in dark mode.
- Tab's order, undo by keyboard, pressing a button while an entry waits, empty and half-typed
  numbers, and an emulated phone's taps and drags.
- Copying a link, over plain HTTP too, Back and Forward between two links, a frozen tab, and images
  over 20 m tall.

I didn't try a real phone either. This Chromium has only English, so a decimal comma is still untried.

### Bugs, worst first

1. **Dragging a part moves its neighbor instead, if the two stand close.**
   - Input: open "Camera and its iris", and type 59 for Opening 1's position, so that the iris is
     1.0 in front of the lens. Press on the middle of its red plate, below the lower arrows, and drag
     60 pixels left, in a window 1280 wide.
   - Right: Opening 1 moves. It's selected, its plate is under the pointer, and the lens is drawn
     clear of that place. SPEC.md has her drag each lens and opening.
   - Seen: Lens A goes from 60.0 to 54.5, and Opening 1 stays. A finger moves the lens too. Clicking
     that plate and pressing Delete removes Lens A.
   - It happens at gaps up to 1.4 on the 1 m rail, 2.2 on the 1.5 m and 2.9 on the 2 m. On the 2 m
     rail, dragging the candle at 10.0 moved a lens at 12.5.
   - The small arrows do it too. On the camera's bench above, make Lens A 3.0 across, select
     Opening 1, and drag its upper arrows 20 pixels down. Lens A narrows to 1.5, and the iris stays 3.0.
2. **On a phone or in a short window, Help opens at its end.** This one is small.
   - Input: press Help in a window of 390 by 700 pixels.
   - Right: it opens at its title, and the paragraph on what can be dragged.
   - Seen: it's scrolled to the bottom, and its first line is "is in focus." She has to scroll up for
     the rest. It's also scrolled at 1024 by 640, but fits at 1280 by 720.

### For the owner to decide

- **Should she be told when the browser won't keep her bench?** With site data blocked, the page
  looks as usual, and a reload loses every change. With storage full, I moved Lens A and opened
  "Projector". "Earlier benches" appeared, but after a reload it was gone, and so was my bench.
  Neither gave a warning, and README.md says that the bench is kept.
- **Should Delete act on the rail while she's in a menu or the box?** With the keyboard on an entry
  of "Earlier benches", Delete keeps the entry and removes the selected lens from the rail. On
  "Remove Lens A from the box", it removed Lens B from the rail. Help does say "Remove the selected
  part", and undo is there, but nothing says what went.
- **Should the advice offer a place that's "almost at infinity"?** On "Empty bench", make the object
  distant, add a converging and a diverging lens, and type 50.1 for Lens B's position. They cancel,
  and the summary says "The final image is almost at infinity". Beside it, the advice says "Moving
  this alone won't send the image to infinity." The exact place is Lens A's own, and README.md
  promises "the nearest free millimeter to an exact focus". My model found 19 cases where the advice
  said that, though a free place gave "almost at infinity".
