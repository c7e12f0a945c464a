# Reviews

## 2027-01-09, at 3494cf2
Three small bugs were found, and no wrong fit, mark or warning. Everything here was seen in Chromium. Each case starts from a new browser, which shows Harbor village.

### Bugs, worst first
1. **A card forgets the look that was chosen, though it's still listed.**
   - Input: click I6, and step Road end by Ines once, to "Mirrored, turned left", 2/4. Then move the slider from 8 to 9, or untick Palette swaps, and click the card.
   - Right: the card stays on "Mirrored, turned left", and places that. README.md says that it "keeps your choice while that look is listed", and the same four exact looks are listed throughout. Ticking a terrain does keep it.
   - Seen: the card goes back to "Turned left", 1/4, and that's what is placed. Reset filters does the same, and so does clicking I6 again.
2. **A drawn tile doesn't come first among equally close fits.**
   - Input: in an empty scene, draw a tile at A1 from plain grass with (8, 8) red. Name it Dot, tick Autumn swap, and add it. Empty the scene, place Oak by Bram at A1, and click B1.
   - Right: Dot is the first exact fit, since README.md says that drawn tiles "come first among equally close fits". If swaps and warnings are meant to count first, it's that sentence that is wrong.
   - Seen: Dot is 29th of 118 exact fits. A warning does the same: in Harbor village, a tile drawn at I6 with (15, 8) red, and then lifted out, is 88th of 98.
3. **A change in another window is lost, without a word, for as long as Fill all runs.** This needs two clicks within about half a second, which a script timed.
   - Input: with 199 drawn tiles and an empty scene, open two windows. In the second, draw a tile for A1. Click Fill all in the first, and 0.3 s later click Add and place in the second.
   - Right: both changes stand, or one is refused with "Another tab has changed the scene". README.md allows a loss only if two tabs "save within a few milliseconds", and these two edits ended 250 ms apart.
   - Seen: A1 has Fill all's tile in both windows, with no message, and Undo is off in both. The drawn tile stays in the library. At 0.5 s, one run of two lost the whole fill instead. With no drawn tiles, it happened at 0.1 s and not at 0.2 s.

### For the owner to decide
These may be deliberate, but each could hurt a user.
- **Undo can cost a finished drawing.** Add and place a tile, press Undo to try another in that cell, and place Oak by Ines. The drawing has left the library and Redo is off, so it's gone for good. Nothing says so. Lift out would have kept it.
- **A reload drops the drawing in the editor without asking,** though Close asks.
- **The limit of 200 is told only once the drawing is done.** The message says to delete a tile, but in that tab this means closing the editor, and so discarding the drawing.
- **Flipping spoils every starter,** since upright tiles aren't turned. It leaves 6 tiles clashing in Harbor village, 3 in Blossom farm, and 10 in Winter pass, which also gets a hole that nothing fits. Mirroring spoils none. SPEC.md forbids turning them, and the ticket wants roads to carry on.
- **A tile with no warning can make a scene impossible to finish,** since warnings look just one hole ahead. Place Oak by Kofi at H5 of an empty scene. There's no warning or cross, but no choice of generated tiles can then finish it, and Fill all always leaves a hole.
- **With storage nearly full, a new drawn tile is lost at the next reload.** The page does say "Your changes couldn't be saved on this device", but doesn't suggest saving to a file.
- **If the stored drawn tiles are no longer JSON, the count of lost ones can be too low.** With the opening `{"id":` of two tiles out of three damaged, both are lost, and the page says "Left out 1 drawn tile". It does name both holes.

### What was tried, and held
- A separate model, written from SPEC.md, beside 90 random steps of placing, lifting, undoing, filling, mirroring and flipping, with 30 drawn tiles. It agreed on the scene's pixels, the counts, the 4× PNG, and the shelf, marks, warning and number of looks of 3,861 cards.
- Fill all finished each starter and an empty scene 25 times out of 25, and all of 40 scenes that were made by lifting tiles from a finished one.
- Files that were cut short, doubled, nested, reformatted or in Latin-1, and ones with a byte order mark, repeated keys or 100,000 entries. Names with emoji, control characters, markup or JSON in them went through a reload and a file.
- Two tabs drawing, undoing and opening a file of 144 drawn tiles, a frozen tab, and 200 steps of Undo.
- Shortcuts under dialogs and the menu, double clicks, a stroke that ends outside the editor, resizing while drawing, and taps in five small windows.
- With 200 drawn tiles of 32 looks each, the page loaded in 2 s, and Fill all took 1.3 s.
