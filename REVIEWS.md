# Reviews

## 2027-01-08, of 7879387

I used the built page in Chromium, served from a folder. Lengths are in centimeters.

These showed nothing wrong:

- A separate model that tries every layout agreed with all 2,366 searches, half with the screen
  kept, on 1,183 random benches with up to three lenses and four openings, on all three rails. 698
  of those searches had layouts. It also agreed with the screen's grade and height, and with "Sharp
  enough from" and "won't focus".
- The slowest of 460 six-lens searches on the 2 m rail, picked to be slow, took 1.5 s.
- Pressing an entry twice, removing a kept screen, boxing and undoing, a drag off the drawing, two
  tabs, going Back after another tab's change, nine damaged links, 60 earlier benches, and a full
  bench in print styles and at 360 and 1024 pixels.

I didn't try a real phone, or a browser whose decimal mark is a comma.

### Bugs, worst first

Each starts from the first bench, "Two-lens relay", with Lens A selected.

1. **The page's own minus sign is dropped, so a diverging lens becomes a converging one.**
   - Input: add a diverging lens, and copy its focal length, "−15.0 cm", from "Lenses and their
     images". Select Lens A, paste that over its "Focal length", and press Enter.
   - Right: f = −15.0, or a refusal. That's how the page writes the number, and the sign says what
     kind of lens it is.
   - Seen: Lens A is "converging, f = 15.0 cm", with no warning. Typing "−15", or "–12" with a word
     processor's dash, loses the sign too.
2. **A dropped comma makes a number ten times too large, if the field still has its ".0".**
   - Input: in "Focal length", which shows 10.0, delete just the "10", type "7,5", and press Enter.
   - Right: a refusal. README.md says that a field "refuses a comma that the browser has dropped, so
     that 3,5 isn't taken for 35", and "7,5" is refused when it replaces the whole number.
   - Seen: f = 75.0, with no warning. In "Picture height", typing "1,5" over the 4 of 4.0 lists a
     layout for 15.0.
3. **A good number is refused for a comma that she has already erased.**
   - Input: in "Focal length", type "7,5" over the whole number. It shows 75, so select it all, type
     "8", and press Enter.
   - Right: f = 8.0, since that's a plain number within the limits.
   - Seen: "Focal length takes a decimal point, and not a comma.", and f stays 10.0. "Diameter" and
     "Picture height" do the same, the last even if she has left the field in between.

### For the owner to decide

- **Should a layout be offered when only rounding makes it "Sharp"?** A screen within half a
  millimeter of the image is always "Sharp", as the rules say. Take the object at 10.0 and 2.0 tall,
  and one lens with f = 5.0, 10.0 across. Asking for 0.2 gives "Lens A at 62.4, screen at 67.9 cm",
  which the panel calls "Sharp". By hand, its blur is 24% of its height, which is otherwise
  "Blurred". For one 0.1 cm picture, my model gave over 80%.
- **Should a bench that's replaced again move to the top of "Earlier benches"?** Open benches X, Y,
  Z and X again, and then a demonstration. The menu is Z, Y, X, so the one that she just had is
  last. README.md says "newest first".
- **Is undo's limit of 1,000 steps enough?** README.md gives none, and each arrow key is a step. I
  removed Lens B and nudged Lens A 1,010 times, and undo couldn't bring Lens B back.
- **Should she be told when the saved bench can't be read?** With its text cut short by hand, the
  page opened "Two-lens relay" and said nothing.
