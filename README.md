# Tile That Fits Here

This page helps a pixel artist find the tiles that join. You click a hole in a scene, and it lists the tiles whose borders continue their neighbors' colors, in every turn and palette that their artists permit. The library has 335 generated tiles by six imaginary artists, whose habits don't always agree, and you can draw the one that's missing.

It's written in Stet, and has no server. Stet's pages are experimental, and this one has only been tried in Chromium.

## Run it and fill a hole

    stet run --watch       # serves it at http://127.0.0.1:8080
    stet test --scripts    # runs the tests, two of which need that flag and Python 3
    stet prove             # proves the claims
    stet release --scripts # writes the site to site/dist

A new browser shows Harbor village, which has 11 holes. Cells are named as in a spreadsheet.
1. Click B5, the gap in the road at the left. Five lanes are listed under "Exact fits".
2. Point at Road end by Ines, under "Near fits". The scene tries it, and marks four wrong pixels in pink.
3. Click Lane by Ines. Its card says "Placed", and the page says "10 holes".
4. Click "Fill all". The page says "Finished! Every border matches."

Press `?` for the keys.

## What's proved
A *look* is a tile in one turn and one palette, and a flip counts as a turn. An *exact fit* has the same color as its placed neighbors at every pixel where they touch, so diagonal cells and the scene's edge ask for nothing. A *dead hole* is one that no look in the library fits exactly.

The rules in this section hold for any library, scene and filters. The files that are named are in site/src/rules.

### Searching
- Every look under "Exact fits" is an exact fit, and no look under "Near fits" is (fit.stet, shelves.stet).
- A near fit lists precisely the pixels that disagree, and no more of them than the slider allows. A corner counts once (search.stet, shelves.stet).
- The list has just the fits that the filters allow, except that a tile under "Exact fits" has no near fits listed. Each tile has one card, and those with the fewest wrong pixels come first (offers.stet, shelves.stet).
- Turns that look identical appear once, both among a tile's looks and on its card, and no permitted picture is missing from the library (look.stet, shelves.stet).
- Whatever turn and palette a file names, just one of the tile's listed looks counts as the placed one, and it has the same pixels (look.stet).
- An upright tile is never turned, and no tile takes a palette that it doesn't permit, even in a scene that was edited by hand (look.stet). Each turn moves the pixels as its name says (turn.stet).
- A card warns just when its look would leave a dead hole beside it, even one that was dead already (outlook.stet, search.stet). Placing it makes no dead hole farther away (survey.stet). Warnings look only one hole ahead, so a scene with no dead hole may still be impossible to finish.
- The backward search lists just the holes that have a neighbor and that the look fits exactly (survey.stet).

### The scene
- Every dead hole and every clashing tile is found once, and nothing else is. A scene is finished just when every cell has an exact fit, and placing one never makes a clash (survey.stet).
- Fill all adds only exact fits from the library, never changes a placed tile, and leaves only dead holes, which other choices might have avoided. Its planner's proposals are checked on every call, and dropped if they don't fit (fill.stet).
- Mirroring swaps left and right, and flipping swaps top and bottom. Each hole and tile goes to its opposite cell, as the same tile in the same palette, and is turned to suit unless it's upright. Doing either twice gives back every tile, palette and pixel. No clash is made or mended, except in or beside an upright tile, such as an inn whose road no longer joins (reflection.stet).

### Drawn tiles
- "Match the borders" gives each marked pixel the color that it touches, and changes no other. It leaves a pixel only if the palette lacks that color or two neighbors disagree at a corner, and it finds which (borders.stet).
- A copy starts with the pixels that were shown, and permits no turn or palette that its source doesn't. A copy of a drawn tile permits all that its source does, unless a box is changed, and a copy of a generated tile starts with no swaps (draft.stet).
- The editor's marks and warnings are those of the finished tile, which counts as part of the library. So a hole isn't called dead if the new tile could fill it, in a turn or swap that's ticked (draft.stet).
- A browser holds at most 200 drawn tiles, and adding more changes or removes none of them. Deleting one is refused just when the scene uses it, and removes no other (drawn.stet).
- Undo keeps every tile that's noted as added in the editor, and an edit drops that note only if it removes the tile. An Undo that's refused changes no history (history.stet).

### Saving and opening
- A saved scene opens with the same tile, turn and palette in every cell, as long as the library still has those tiles (saved/restore.stet).
- A file opens as its scene in any browser that accepts it, whatever else has been drawn there. It carries just the drawn tiles that the scene uses (saved/file.stet).
- Every entry of a damaged scene is either used or counted as left out. Each cell gets its last usable entry, and the holes that are named are just those that had an entry (saved/restore.stet).
- A drawn tile that fails the check for damage is counted, and never taken in. All the others are kept, if the list has at most 200 tiles and repeats no id (saved_tiles.stet).

## What's only tested
The proofs cover the answers that the rules give, and don't say that a call never panics. Passing those answers to the page, drawing them, and keeping them in storage or a file are only tested. So is everything under "The other rules", and so are these things that the proofs take for granted or leave out:
- The proofs about cards and saving suppose that no two tiles share an id. That's proved for drawn tiles, and tested for generated ones. Two different drawings could share one only if SHA-256 failed. The second would then be refused, which is checked on every call.
- The proofs about damage start from the entries and tiles that were found in the text. Finding them is only tested. So is the check that a tile still matches its id, and that the editor's tiles pass it.
- Tests check that the editor starts from the right source and remembers it, counts the pixels for its message, and notes a tile as added.
- Tests check that a new tile or a file is accepted whenever there's room, and that Undo is refused only for lack of it.
- Tests check that the plainest of several looks with one picture is kept, so switching off turns or swaps hides no fit that doesn't need them.
- Tests check that Fill all finishes each starter and an empty scene, with the generated tiles.
- Tests check the generated art, which designs are upright, the starters, the PNGs, the facets' counts and the order of "Next hole". A saved scene names its tiles by id, so checksums guard each id's title, permissions and colors.

Most page tests are examples, and layout.tests tries four sizes of window. Fixed random runs also compare the page with a model, for what it shows (session.tests), which card is tried (trying.tests) and damage (damage.tests), and history.tests does that for Undo and Redo. The only painted colors that are checked are the pink of one near fit and the amber stripes and cross of one dead hole (views/paint.tests).

A real visit to another browser tab, leaving the editor by Back or another address, and choosing to stay were only tried by hand. So was speed, in Chromium. With 200 drawn tiles of 32 looks each, a click on a hole took 0.1 to 0.4 s, against 0.1 s with none. Mirroring 144 such tiles took about 0.6 s, and an Undo with 200 steps behind it took 0.1 s.

## Known faults
- In high contrast mode the editor's swatches are blank, and ticked facets don't show. The editor can't be painted in by keys alone.
- With 200 drawn tiles, Fill all can leave a hole in an empty scene, and has taken 10 seconds.
- Two tabs that save at once can lose one change, since the browser has no lock. The risk usually lasts a few milliseconds, but it lasts for as long as Fill all runs.
- A browser that's killed can lose the last minute's work, with no notice.
- If storage has room for the scene but not for a new drawn tile, the next change tries again. A reload before then loses the tile, and reports its cells as holes.

## The other rules

### Cards and filters
- Clicking a placed tile lets you replace it or lift it out. Under "Browse all", clicking a tile opens its sheet, which searches backward for the holes that it fits.
- The list can be narrowed by artist and terrain, and turns and palette swaps can be switched off. A near fit has up to 8 wrong pixels, which can be set from 0 to 15. Warnings, which are amber, and Fill all go by the whole library, whatever the filters say.
- Equally close fits go by fewest warnings, and then unswapped before swapped. Only then do drawn tiles come first.
- A card's arrows step through the looks that fit. It keeps your choice while its cell stays selected and that look is listed, whatever the filters do. Selecting another cell starts the cards over.
- A card says "Placed" while it shows the tile and pixels that are in the cell. Clicking it then changes nothing, so the cell keeps its own turn and palette, which the close-up gives.
- The scene shows the tiles that are placed, unless the pointer or the keys are on a card. The keys get there by Tab or `t`, and placing a tile, selecting a cell or any click takes them off. So closing a dialog, or coming back to the tab, tries a card only if the keys were trying it. On a touch screen, tapping a card's arrow tries it until the next tap elsewhere.
- A card's arrows, the filters and a sheet's looks stay put as they're clicked, and a zoomed scene follows the keys without leaving its frame. The editor doesn't scroll sideways, and has room for its Close button's focus ring. On a phone, the close-up has just its title and buttons.

### Scenes and Undo
- One scene is kept in the browser. The Scene menu has three unfinished starters, an empty scene and PNG downloads. "Save to a file" downloads `scene.json`, and changes nothing.
- Opening a starter or a file asks before it replaces your own work, and is one step of Undo.
- Undo goes back up to 200 steps, and lasts until a reload, or until another tab changes the scene or the drawn tiles. Undo and Redo leave the selection where it is.
- No change is saved over a scene that its tab hasn't shown. A tab that slept through another's change catches up at its next edit, which it refuses.

### Mirroring and flipping
- Both are in the Scene menu. Neither asks first or changes the library, and each is one step of Undo. If every cell would keep its tile, palette and pixels, there's no step. The message says how many upright tiles weren't turned.
- The selection goes with its cell, even if there's no step. The card of that cell's tile then shows the placed look, if it's listed, which it may not be if Turns is off or the tile now clashes. When a flip leaves a cell of row 5 selected, every other card keeps its choice.
- A tile takes a turn that its card has, so one that looks the same mirrored stays "Not turned".

### The editor
- "Draw a tile" opens the editor on a copy of the selected cell's tile, and "Draw from this" on a copy of the look that a card shows. A copy starts with its source's name, artist and terrain.
- In a hole, the drawing starts as plain grass, in the palette whose colors could match the most border pixels. Ties go to summer, autumn, winter and then spring.
- You paint by clicking or dragging, with one palette's 29 colors, and can pick a color up from the drawing. The editor's own Undo takes back a stroke or a match of the borders. Changing the palette recolors the drawing, and isn't a step. When a match leaves pixels marked, it says why.
- A name has 1 to 24 characters (Unicode code points), once the spaces at its ends are dropped.
- "Add and place" is one step of Undo, even if the tile clashes. Undoing it restores the cell.
- Closing changes nothing, and asks first if there's a stroke to lose. Just then, the browser also asks before a reload, or before you leave the page. Neither Close nor a reload asks once every stroke has been undone.

### Drawn tiles in the library
- A drawn tile is like any other, except that the starters never use one. Its card says "Drawn here", and "Browse all" lists such tiles first, from the newest. They last through a reload and a change of scene, and other tabs get them.
- A drawn tile never changes, and no other takes its place. Two with the same pixels and details are one tile. The details are the name, artist, terrain, palette, swaps and whether it's upright. An unchanged copy of a generated tile is a new tile.
- Only Delete, on its sheet, takes away a tile that you added in the editor. No Undo, Redo or later edit does, apart from redoing its Delete. If you've drawn it again since that Delete, it stays.
- Delete is one step of Undo. When it's refused, it names the cells that use the tile.
- Adding a tile, opening a file or undoing a Delete that would pass the limit is refused with a message, and changes nothing. Whenever there's no room, the editor says so at its top, from the moment that it opens.
- Opening a file adds the tiles that the browser lacks. Undoing that takes them out again, except any that you've since added in that tab's editor too.

### Stored text and damage
A scene is a JSON object with a list of `placements`. If the list isn't empty, at least one entry has to give a whole-number column and row. Fields with other names are ignored. A file also has a list `drawn`, if its scene uses any drawn tiles. A placement names one by `drawn_id`, which is the SHA-256 of its pixels and details (`digest` in rules/drawn.stet). The browser stores its drawn tiles under the key `drawn`, apart from the scene.

No part of a stored or opened scene is dropped without the page saying so.
- An entry can't be used if it has an unknown tile, a cell outside the scene, a turn or palette that's unknown or that its tile doesn't permit, or a field that's missing or of the wrong kind. It costs only itself. A notice says how many were left out, and names the holes that this leaves.
- A drawn tile is damaged if it can't be read, or no longer matches its id. It costs only itself and its cells, and is counted in the same notice, as are any stored tiles past the first 200. A file's cells are filled from that file alone, even if the browser has a sound copy.
- If the stored drawn tiles are no longer JSON, those that are still whole are picked out. The count of the lost ones can then be too low, as when the text was cut short.
- Stored text that isn't a scene gives way to the first starter, with a notice, and costs no drawn tile. The next save copies it to the key `scene.unread`.
- These notices stay until they're dismissed, and a sound scene brings none. Damaged text stays stored until the next change, so a reload before that brings its notice again.
- A file that isn't a scene is refused with a message, before any question, and changes nothing.

## The code
In site/src, rules/ has the rules, art/ generates the tiles and scenes, state/ has the vars, and views/ draws them. The page tests share what's in helpers/.

The page uses Stet's look, panes, zoomable, icons, dialog, toasts, menus, tooltips, shortcuts and uploads' FileButton. It leaves out combobox's MultiSelect, because a facet's few choices and their counts should all be in view at once. It leaves out tabs so that exact and near fits can be compared in one list. The editor's drawing isn't zoomable, since a drag there has to paint.
