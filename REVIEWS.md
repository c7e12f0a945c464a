# Reviews

## 2027-01-09, at 3494cf2
Three small bugs were found, and no wrong fit, mark or warning. Everything here was seen in Chromium. Each case starts from a new browser, which shows Harbor village.

### Bugs, worst first
1. **A card forgets the look that was chosen, though it's still listed.**
   - Input: click I6, and step Road end by Ines once, to "Mirrored, turned left", 2/4. Then move the slider from 8 to 9, or untick Palette swaps, and click the card.
   - Right: the card stays on "Mirrored, turned left", and places that. README.md says that it "keeps your choice while that look is listed", and the same four exact looks are listed throughout. Ticking a terrain does keep it.
   - Seen: the card goes back to "Turned left", 1/4, and that's what is placed. Reset filters does the same, and so does clicking I6 again.
2. **A drawn tile doesn't come first among equally close fits.**
   - Input: in an empty scene, draw a tile at A1 from plain grass with (8, 8) red. Name it Dot, tick Autumn swap, and add it. Empty the scene, place Oak by Bram at A1, and click B1.
   - Right: Dot is the first exact fit, since README.md says that drawn tiles "come first among equally close fits". If swaps and warnings are meant to count first, it's that sentence that is wrong.
   - Seen: Dot is 29th of 118 exact fits. A warning does the same: in Harbor village, a tile drawn at I6 with (15, 8) red, and then lifted out, is 88th of 98.
3. **A change in another window is lost, without a word, for as long as Fill all runs.** This needs two clicks within about half a second, which a script timed.
   - Input: with 199 drawn tiles and an empty scene, open two windows. In the second, draw a tile for A1. Click Fill all in the first, and 0.3 s later click Add and place in the second.
   - Right: both changes stand, or one is refused with "Another tab has changed the scene". README.md allows a loss only if two tabs "save within a few milliseconds", and these two edits ended 250 ms apart.
   - Seen: A1 has Fill all's tile in both windows, with no message, and Undo is off in both. The drawn tile stays in the library. At 0.5 s, one run of two lost the whole fill instead. With no drawn tiles, it happened at 0.1 s and not at 0.2 s.

### For the owner to decide
These may be deliberate, but each could hurt a user.
- **Undo can cost a finished drawing.** Add and place a tile, press Undo to try another in that cell, and place Oak by Ines. The drawing has left the library and Redo is off, so it's gone for good. Nothing says so. Lift out would have kept it.
- **A reload drops the drawing in the editor without asking,** though Close asks.
- **The limit of 200 is told only once the drawing is done.** The message says to delete a tile, but in that tab this means closing the editor, and so discarding the drawing.
- **Flipping spoils every starter,** since upright tiles aren't turned. It leaves 6 tiles clashing in Harbor village, 3 in Blossom farm, and 10 in Winter pass, which also gets a hole that nothing fits. Mirroring spoils none. SPEC.md forbids turning them, and the ticket wants roads to carry on.
- **A tile with no warning can make a scene impossible to finish,** since warnings look just one hole ahead. Place Oak by Kofi at H5 of an empty scene. There's no warning or cross, but no choice of generated tiles can then finish it, and Fill all always leaves a hole.
- **With storage nearly full, a new drawn tile is lost at the next reload.** The page does say "Your changes couldn't be saved on this device", but doesn't suggest saving to a file.
- **If the stored drawn tiles are no longer JSON, the count of lost ones can be too low.** With the opening `{"id":` of two tiles out of three damaged, both are lost, and the page says "Left out 1 drawn tile". It does name both holes.

### What was tried, and held
- A separate model, written from SPEC.md, beside 90 random steps of placing, lifting, undoing, filling, mirroring and flipping, with 30 drawn tiles. It agreed on the scene's pixels, the counts, the 4× PNG, and the shelf, marks, warning and number of looks of 3,861 cards.
- Fill all finished each starter and an empty scene 25 times out of 25, and all of 40 scenes that were made by lifting tiles from a finished one.
- Files that were cut short, doubled, nested, reformatted or in Latin-1, and ones with a byte order mark, repeated keys or 100,000 entries. Names with emoji, control characters, markup or JSON in them went through a reload and a file.
- Two tabs drawing, undoing and opening a file of 144 drawn tiles, a frozen tab, and 200 steps of Undo.
- Shortcuts under dialogs and the menu, double clicks, a stroke that ends outside the editor, resizing while drawing, and taps in five small windows.
- With 200 drawn tiles of 32 looks each, the page loaded in 2 s, and Fill all took 1.3 s.

## 2027-01-09, a second look, at 7e543bf
One more small bug was found, and again no wrong fit, mark or warning. This review looked where the first didn't, and the three bugs above weren't tried again. Everything was seen in Chromium, in the release build. Each case starts from a new browser.

### Bug
1. **After the editor is closed, the scene shows a tile that isn't there.** No data is lost.
   - Input: with the mouse, place Stream by Kofi at H6, so that I6 gets a cross. Click Draw from this on Stream by Ines, paint a pixel, click Close and then Discard, and move the pointer over the scene.
   - Right: H6 shows Kofi's stream, and I6 keeps its cross. README.md says that "Closing changes nothing", and that a tile is tried in the scene when you "point at a card". No card is pointed at, or shows a focus ring.
   - Seen: the scene and the close-up show Stream by Ines at H6. I6's cross is gone, though the page says "1 that nothing fits", and so are Lift out and About this tile. It stayed so until something else was clicked. Closing without painting does the same, on a phone too.
   - Another way in: click Stream by Ines to place it at H6, move the pointer off the list, and press Ctrl+Z. Go to another browser tab and come back. The stream is shown at H6 again, which is a hole.

### For the owner to decide
- **A crash loses recent work without a word.** Add and place a tile, and kill the browser 30 s later. On reopening, the drawing is gone and its cell is a hole, with no notice. It survived a kill after 70 s, and a normal exit. `stet doc -v storage` says that a killed browser can undo a minute of saves, but README.md doesn't.
- **Retouching your own tile can take its swaps away.** Draw a tile with Winter swap ticked. Click Draw a tile on it, change a pixel, and add it. The box was unticked without notice, and in any copy of the new tile it can't be ticked. Nor can Upright be unticked once it's added. A swap that was forgotten the first time means painting the tile again. This follows README.md's rule for copies.
- **Close doesn't ask if the strokes are all in Redo.** Paint, undo every stroke to compare with the original, and press Escape. The editor closes, and the strokes are gone. README.md says that it asks "if there's a stroke to lose".
- **In high contrast mode (forced colors), the editor's swatches are blank,** all but the chosen one. A ticked artist or terrain also looks just like an unticked one.
- **Many drawn tiles make Fill all worse on an empty scene,** which the generated tiles alone can finish. With 200 grass tiles of 32 looks, each with one light or dark fleck on every side, it left 1 or 2 holes in 3 runs of 8. With 200 whose borders vary more, it froze the page for 2 to 10 s, where README.md measured up to 2 s.

### What was tried, and held
- A second model, which works on the page's own pictures, beside 40 rounds of random edits that each added a drawn tile. It agreed on the backward search (1,557 looks' green dots, and 62 holes with their warnings), and on the facets' counts and both shelves after 240 changes of filter. It also agreed on the editor's marks, warnings and messages after 240 changes of palette, ticks and Match the borders.
- Fill all with 1 to 200 drawn tiles finished Harbor village 36 times out of 36. It also joined two and four seasons that were placed apart in an empty scene.
- Storage that the browser blocks, storage that fills while two tabs are open, and coming back by the Back button after another tab's edit.
- Files with every entry bad, null fields, both kinds of id, fractional or huge columns, sorted keys, and a drawn tile that was renamed or repeated.
- Escape in the middle of a stroke, a click outside the editor, its keys after a focused button is disabled, and scrolling by finger on a phone held sideways.
- 300 rounds of selecting and placing, with no growth in memory or time. With 200 drawn tiles, each move of a stroke took about 45 ms.
