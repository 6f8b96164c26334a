# Reviews

## 2027-01-09, of 38e0b6e ("Light to dark")

**Tried in Chromium, on the built site:** the ticket's cases; reloads, two tabs, Undo, a double press
of Apply and bringing a scene back; files that were cut short, doubled or had a BOM and CRLF; PNGs with
gamma or transparency; photos on four consoles; 320 by 320 in tiles of 4; and full storage. On 24
random scenes, with and without locks and the box, a separate loader rebuilt each export exactly and
found the locks kept, and each repaint changed as many pixels as it said. **In a native build:** 48,000
small scenes, each fitted both ways and then locked, and 5,200 drawn from palettes that were in order.
I saw no panic, no wrong pixel, no new mark from ticking and no proved rule broken.

### Bugs

All four were seen in Chromium. In a file below, ` / ` is a line break, and `palette-fitter 1` goes first.

**1. "Lock palettes" puts ordered palettes out of order.**

- Input: on the example, apply "Make everything fit", pick Super NES and tick "Light to dark". All 8
  palettes are in order, in 47 of 1,024 slots. Press "Lock palettes".
- Right: all 8 stay in order. No pixel changed, 977 slots are free, and README.md says to "tick the box
  first to lock them in order".
- Got: "Palettes 0, 4, 5 and 7 are out of order, since locked colors can’t move." The export's palette 4
  was `#ffd27a #7fa6dd #35569c #1f2f66` and dashes. It now goes on `#8a3f78 - #e8795f`, with lighter
  colors after its darkest, and a gap. The Mega Drive loses palette 3 likewise. It happened in 216 of
  5,281 small unlocked scenes that fitted with every palette in order.

**2. A scene that fits its limits with every palette in order can get none in order.**

- Input: tick the box, and open `scene 8 4 / tile-size 4 4 / limits 2 4 1 /
  palette 0 #ffffff #ff0000 #000000 / palette 1 #ffffff #00ff00 #000000 / tile 0 2102 0111 1021 2111 /
  map 0:0 0:1`.
- Right: both palettes in order, in one slot, as the file itself has them. The ticket asks for that,
  and it takes no copy, mark or lock.
- Got: "Palettes 0 and 1 are out of order, since too few slots are free to copy shared tiles." They're
  exported as `#000000 #ff0000 #ffffff #00ff00` and `#000000 - #ffffff #ff0000`.
- README.md admits a miss of "one too few on 2 of 300 small screens", which is far less than this. Of
  200 Game Boy Color screens drawn from 8 ordered palettes and 30 tiles, and given 30 slots, 30 were left
  out of order, and 19 of those had none of the 8 in order. Each was in order with 1 to 5 more slots.
- To make one, take `Screen { ..handheld, fewest_colors: 2, palette_counts: one_to_three }` from
  rules/screens.tests, and `draw_with_tileset(3)`. Take the map of `Fit(scene, limits, tileset)`, change each
  color c to `c * 7919 % 0x1000000`, sort each palette, and draw the same tiles and map with those. There
  the page finds the very same 8 sets of colors, and still orders none.

**3. "Put 1 more palette in order" can leave more palettes out of order.**

- Input: tick the box, and open `scene 16 4 / tile-size 4 4 / limits 3 3 6 /
  palette 0 #000000 #994b12 #4ca589 / palette 1 #4ca589 #994b12 #000000 / tile 0 2222 2222 2222 2222 /
  tile 1 0001 0110 0000 0111 / tile 2 1001 0101 0000 1100 / tile 3 0122 1011 0121 0111 /
  map 2:1 0:0 3:1 1:0v`. Load locks from `tile-size 4 4 / limits 3 3 6 / palette 0 - #994b12 - /
  palette 1 #4ca589 #994b12 - / tile 0 2222 2222 2222 2222 / tile 1 0001 0110 0000 0111 /
  tile 2 1221 2121 1222 1122`. Only palette 0 is out of order. Apply "Put 1 more palette in order".
- Right: no palette is left out of order, or the repaint isn't offered under that name.
- Got: 8 pixels are repainted, and "Palettes 0 and 1 are out of order, since locked colors can’t move."
  In 32,000 small scenes, 36 such offers left no fewer out of order, and this one left more.

**4. "Free 1 slot" can get its slot by taking a palette out of order, and the preview doesn't say.**

- Input: tick the box, and open `scene 8 16 / tile-size 4 4 / limits 3 3 5 /
  palette 0 #994b12 #b1d1d1 #329624 / palette 1 #329624 #994b12 #000000 / palette 2 #329624 #b1d1d1 /
  tile 0 1111 1111 1111 1111 / tile 1 1001 1010 1100 1111 / tile 2 0011 1000 1111 1001 /
  tile 3 0022 0202 0220 2222 / map 1:1 0:0 / map 2:0 2:2 / map 3:1 0:1 / map 0:0 1:0`. Only palette 0 is out
  of order. Apply the first "Free 1 slot", of 5 pixels at 0, 4.
- Right: a repaint that's offered as a saving keeps the order that was asked for, or its preview shows
  the loss, as it does for marks. With the box off, this one saves no slot.
- Got: the preview shows only slots 5 → 4 and marks 0 → 0. Afterward palettes 0 and 1 are out of order,
  "since too few slots are free". In 32,000 small scenes, 150 such offers, nearly all with locks, spoiled
  the order of a scene that fitted with every palette in order.

### Known gaps that could hurt, for the owner to decide

- **The Export dialog doesn't say that palettes are out of order.** Only the note under the box does.
  That's the usual outcome of "Make everything fit" when slots are short, since it fills them all. The
  example ends with 3 of 8 in order, and a photo on the Master System with 0 of 2.
- **A new color can spoil a locked palette's order while another palette is free.** Tick, open the
  ticket's four.txt, set 2 palettes, 6 colors and 9 slots, lock palettes, and paint 0, 0 white. Palette 0 is
  `#00ff00 #ff0000 #0000ff #000000 #ffffff -`, and palette 1 isn't used.
- **The page's own export can get marks when it's opened again,** though README.md warns only of one
  written by hand. Open `scene 8 4 / tile-size 4 4 / limits 2 3 1 / palette 0 #000000 #ffffff #ff0000 /
  palette 1 #0000ff #00ff00 #0000ff / tile 0 0012 0021 0011 0012 / map 0:0 0:1`, load locks from it too,
  export, and open that. It needs 2 of 1 slot, until the locks are loaded again.
- **When storage is full, it's the newest replaced scene that isn't saved.** With 2,000 locked tiles of
  16 by 16, open five pictures of 320 by 320 in turn. The first two stay saved, and the third and fourth
  never are, so a reload loses them. The page says that a save failed, but not of what.
- **Four crops in a row push the uncropped scene out of the three that are saved,** so a reload loses it.
- **A locks file that's cut short at the end of a line loads,** since it needs no map. The notice gives
  the count, and new tiles can then take the numbers of the missing ones.
- **A sprite's transparent background and its black outline open as one color,** with a notice.

## 2027-01-09, of 9bfef31 (where the review above didn't look)

The code is the same, so the four bugs above still stand.

**Tried in Chromium, on the built site:** some 1,600 random strokes, limits, locks, resizes, repaints, Undos
and reloads, from which a separate loader rebuilt all 160 copied exports exactly; painting while zoomed,
off the edge, by keys, by touch and on scenes one pixel wide; refused limits; indexed, gray, 16-bit and cut
PNGs, and a BMP; saving a PNG and opening it; copying an export of 1,600 tiles; dithered screens on four
consoles; and the saved scenes. **In a native build:** 12,000 small scenes of known tiles, again with
higher limits, and again with stray pixels and locks; 300 full screens in which every tile differs; and the
mended example flipped, doubled, recolored, cropped and given stray pixels. The search refused 20 of the
12,000, and one more once it had another palette, which is within what README.md admits. I saw no panic,
no wrong export and no proved rule broken.

### Bugs

**1. With over 256 colors in the scene, "Make everything fit" recolors the tiles that already fit.**

- Input: on the example, apply "Make everything fit" and save it as a PNG. In another editor, put a smooth
  patch of 16 by 16 at 64, 0, whose pixel x, y has red 16x, green 16y and blue 128. A small logo or portrait
  would be much the same. Pick Game Boy Color and open that. Just the patch's 4 tiles are marked.
- Right: a repaint of about those 4 tiles. SPEC.md asks for small repaints, and the other 356 fit as they
  were painted. Painting the patch's 256 pixels `#1b1740` makes the scene fit, in 41 of 512 slots.
- Got, in Chromium: "Make everything fit" is "19,991 pixels in 314 tiles", of 23,040 pixels in all. Only 6 of
  the artist's 23 colors are left. On the Super NES it's 3,934 pixels in 101 tiles.
- One pixel decides it. With a smaller patch in the same 4 tiles, and 256 colors in the scene, the offer is
  233 pixels in 4 tiles. With one more pixel of a new color, it's 21,547 pixels in 357 tiles.
- The preview and its count are true, and Undo takes it back. But no other offer mends more than one tile,
  and neither README.md nor the page says that a scene's colors may all be replaced.

### Gaps that could hurt, for the owner to decide

All four were seen in Chromium.

- **Looking at one earlier scene deletes another.** Open four pictures, A to D, and reload. The Scene menu
  has C, B and A. Bring back C, and it has D, C and B, so C is kept twice and A is gone for good. The notice
  says "Undo brings back what you had", but Undo brings back only D.
- **A saved scene loses its locks to an unlocked copy of itself.** Mend the example, lock its palettes and
  tiles, export, and open that export to check it. Start a new scene, and reload. The menu has just one
  earlier scene, though two were replaced and it has room for three, and that one comes back unlocked.
- **A pinch paints, and doesn't zoom, unless Pan is in hand.** In an emulated phone, a pinch on the example's
  sky drew 20 pixels with the pencil, and repainted 5,119 with Fill.
- **"The scene fits" stays up while a scene that doesn't is being fitted.** It's dimmed, but no words say that
  it's out of date. Mend the example, set tiles of 4 by 4 and 2,048 slots, and open 319 by 318 pixels of noise
  in four colors. It stayed for 77 seconds, where README.md's worst case for such noise is 35, and then
  4,286 tiles didn't fit. Dithered screens took 0.4 to 3 seconds. Export and the Lock buttons do wait.
