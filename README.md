# Tile That Fits Here

A pixel art tile library that you search by clicking a hole in a scene. It has 335 generated tiles by six imaginary artists, whose habits don't always agree, and you can draw the one that's missing. It's a web page with no server, written in Stet. Stet's pages are experimental, and this one has only been tried in Chromium. In high contrast mode the editor's swatches are blank, and ticked facets don't show.

    stet run --watch       # serves it at http://127.0.0.1:8080
    stet test --scripts    # runs the tests, two of which need that flag and Python 3
    stet prove             # proves the claims
    stet release --scripts # writes the site to site/dist

## Using it
- **Click a hole** to list its exact fits and then its near fits, whose wrong pixels are pink. Click a placed tile to replace it or lift it out.
- **Point at a card** to try it in the scene, and click to place it. Its arrows step through the turns and palettes that fit, and it keeps your choice while its cell stays selected and that look is listed, whatever the filters do. Selecting another cell starts the cards over. Amber stripes warn of a hole that nothing could then fill.
- **A card says "Placed"** while it shows the tile and pixels that are in the cell, even if a file named them by another turn or palette. The cell keeps its own, which the close-up gives, and a click on that card changes nothing.
- **The scene shows the tiles that are placed, unless the pointer or the keys are on a card.** The keys get there by Tab or `t`, and placing a tile, selecting a cell or any click takes them off. So closing a dialog, or coming back to the tab, tries a card only if the keys were trying it. On a touch screen, tapping a card's arrow tries it until the next tap elsewhere.
- **Narrow the list** by artist and terrain, switch off turns or palette swaps, or set how near is near.
- **Browse all** and click a tile to search backward, for the holes that it fits.
- **Fill all** tries to finish the scene. The **Scene** menu has three unfinished scenes, an empty one, and PNG downloads. Press `?` for the keys.
- **Save to a file,** in that menu, downloads `scene.json` and changes nothing. **Open a file** gives that scene back, in any browser. Like a starter, it asks before replacing your own work, and is one step of Undo.

One scene is kept in the browser. A browser that's killed can lose the last minute's work, with no notice. Undo goes back up to 200 steps, and lasts until a reload, or until another tab changes the scene or the drawn tiles. A tab that slept through such a change catches up at its next edit, which it refuses.

## Mirroring and flipping
**Mirror the scene,** in the Scene menu, swaps left and right, and **Flip the scene** swaps top and bottom. Each tile and hole goes to its opposite cell, and the selection goes with its cell. Tiles are turned to suit, drawn ones too, and keep their palettes. Doing either twice gives back the scene, pixel for pixel, and neither loses a tile, replaces one or changes the library.
- **An upright tile moves, but isn't turned,** since the brief says that it never is. So the road to an inn or a watchtower may no longer join, and is then marked like any other clash. The message says how many upright tiles weren't turned.
- **A turn is named as on the tile's card.** A tile that looks the same mirrored stays "Not turned". The card says "Placed" whenever it lists that look, which it may not if Turns is off or the tile now clashes. A flip leaves a cell of row 5 selected, and then the card of that cell's tile shows the placed look, while every other card keeps its choice.
- **Neither asks first, and each is one step of Undo.** If every cell would keep its tile, palette and pixels, there's no step, though the selection still moves. Undo and Redo leave the selection where it is, as they do for any edit.

## Drawing a tile
- **Draw a tile** opens an editor for the selected cell, on a copy of the tile there. In a hole it starts from plain grass, in the palette whose colors could match the most border pixels. Ties go to summer, autumn, winter and then spring. **Draw from this** starts from the look that a card shows.
- **Paint** by clicking or dragging, with one palette's 29 colors, or pick a color up from the drawing. The editor's own Undo takes back a stroke or a match of the borders. Changing the palette recolors the drawing, and isn't a step.
- **Marks and warnings** are those that the finished tile's card would have. So a hole isn't stranded if the new tile could fill it, in a turn or swap that's ticked.
- **Match the borders** gives each marked pixel the color that it touches, and changes no other. It leaves a pixel, and says why, if the palette lacks that color or two neighbors disagree at a corner.
- **A name** has 1 to 24 characters (Unicode code points), once the spaces at its ends are dropped. A copy starts with its source's name, artist and terrain. A copy of a drawn tile starts with every palette that its source permits ticked, and a copy of a generated tile with no swaps. Any copy stays upright if its source is, and can have only the palettes that its source permits.
- **Add and place** is one step of Undo, even if the tile clashes. Undoing it restores the cell, and leaves the tile in the library. Closing changes nothing, and asks first if there's a stroke to lose. Just then, the browser also asks before a reload, or before you leave the page. Neither Close nor a reload asks once every stroke has been undone.

A drawn tile is a tile like any other, except that the starters never use one. Its card says "Drawn here", and Browse all lists such tiles first, from the newest. Equally close fits go by fewest warnings, and then unswapped before swapped. Only then do drawn tiles come first. They last through a reload and a change of scene, and other tabs get them.
- **A drawn tile never changes, and no other takes its place.** Two drawn tiles with the same pixels and details are one tile. The details are the name, artist, terrain, palette, swaps and whether it's upright. An unchanged copy of a generated tile is a new tile.
- **Only Delete takes away a tile that you added in the editor.** No Undo, Redo or later edit does, apart from redoing its Delete. If you've drawn it again since that Delete, it stays.
- **Delete,** on its sheet, is one step of Undo. It's refused, naming the cells, while the scene uses the tile.
- **A browser holds up to 200.** Adding a tile, opening a file or undoing a Delete that would pass that is refused with a message, and changes nothing. Whenever there's no room, the editor says so at its top, from the moment that it opens.
- **A file carries just the drawn tiles that its scene uses,** and opens with the same pixels in any browser. Opening it adds those that the browser lacks. Undoing that takes them out again, except any that you've since added in that tab's editor too.

## A damaged scene
No part of a stored or opened scene is dropped without the page saying so.
- **An entry that can't be used costs only that entry.** That's one with an unknown tile, a cell outside the scene, or a turn or palette that's unknown or that its tile doesn't permit, and also one with a field missing or of the wrong kind. Of several usable entries for one cell, the last stands. The page says how many it left out, and names the cells that are holes because of it.
- **A damaged drawn tile costs only itself and its cells,** and is counted in the same notice. That's one that can't be read, or that no longer matches its id. A file's cells are filled from that file alone, even if the browser has a sound copy.
- **Stored text that isn't a scene** gives way to the first starter, and the page says so. The next save copies it to the key `scene.unread`. It costs no drawn tile.
- Both notices stay until they're dismissed. A sound scene brings none.
- **A file that isn't a scene** is refused with a message, before any question, and changes nothing.

A scene is a JSON object with a list of `placements`. If the list isn't empty, at least one entry has to give a whole-number column and row. Fields with other names aren't part of a scene, and are ignored. Damaged text stays stored until the next change, so a reload before that brings its notice again.

A file also has a list `drawn`, if its scene uses any drawn tiles. A placement names one by `drawn_id`, which is the SHA-256 of its pixels and details (`digest` in rules/drawn.stet). The browser stores its drawn tiles under the key `drawn`, apart from the scene. If that text is no longer JSON, the tiles that are still whole are picked out of it, but those that were cut off its end can't be counted. Stored tiles past the first 200 are left out, and counted.

## How the brief was read
- A border pixel matches if it has the same color as the pixel that it touches. Diagonal cells and the scene's edge ask for nothing.
- A flip counts as a turn, so an upright tile isn't mirrored either. Each artist says which palettes their tiles may be swapped to.
- A near fit has up to 8 wrong pixels, which can be set from 0 to 15. A corner counts once. If a tile fits exactly in a way that the filters allow, its near ways aren't listed.
- A hole can be filled only by an exact fit. Warnings and Fill all go by the whole library, whatever the filters say. A warning looks one hole ahead, and is given even if that hole was already hopeless.

## What's proved
These are claims in site/src/rules, and hold for any library, scene and filters. They cover the answers that the rules give. Passing those to the page, drawing them, and keeping them in storage or a file are only tested. The claims don't say that a call never panics.

A *look* is a tile in one turn and one palette. A *dead hole* is one that no look in the library fits exactly.

### Searching
- **Exact means exact.** Every look under "Exact fits" matches every touching pixel of every placed neighbor, and no look under "Near fits" does (fit.stet, shelves.stet).
- **Near fits list precisely the pixels that disagree,** each once, and no more of them than the slider allows (search.stet, shelves.stet).
- **The list has just what the filters ask for.** It has every exact fit that they allow. It has every near fit that they allow too, unless that tile is already under "Exact fits" (offers.stet, shelves.stet).
- **Each tile has one card,** and those with the fewest wrong pixels come first (offers.stet, shelves.stet).
- **Turns that look identical appear once,** both among a tile's looks and on its card, and no permitted picture is missing from the library (look.stet, shelves.stet).
- **Whatever turn and palette a file names, just one of the tile's listed looks counts as the placed one,** and it has the same pixels (look.stet). That its card then says "Placed" is only tested.
- **Upright tiles are never turned,** and no tile takes a palette that it doesn't permit, even in a file or a stored scene that was edited by hand (look.stet). Each turn moves the pixels as its name says (turn.stet).
- **A card warns just when its look would leave a dead hole beside it** (outlook.stet, search.stet). Placing it makes no dead hole farther away (survey.stet). A scene with no dead hole may still be impossible to finish.
- **The backward search** lists just the holes that have a neighbor and that the look fits exactly (survey.stet).

### The scene
- **Every dead hole and every clashing tile is found,** once each, and nothing else is. A scene is finished just when every cell has a tile that fits exactly. Placing an exact fit never makes a clash (survey.stet).
- **Fill all adds only exact fits from the library,** never changes a placed tile, and leaves only dead holes (fill.stet). Other choices might have avoided those. Its planner's proposals are checked on every call, and dropped if they don't fit.
- **Mirroring or flipping takes each tile and hole to its opposite cell,** as the same tile in the same palette. An upright tile isn't turned, and any other has its pixels the other way round. Doing it twice gives back every tile, palette and pixel. No clash is made or mended, except in or beside an upright tile (reflection.stet).

### Drawn tiles
- **Match the borders changes only marked pixels,** and mends every one that a color of the palette can. For each that's left, it finds the right reason: a missing color, or a corner where two neighbors disagree (borders.stet). Counting them for the message is only tested.
- **A copy starts with the pixels that were shown, and permits no turn or palette that its source doesn't** (draft.stet). A copy of a drawn tile permits all that its source does, unless a box is changed, and a copy of a generated tile starts with no swaps. That the editor starts from the right source, and remembers it until the tile is added, is only tested.
- **The editor's marks and warnings are true of the finished tile,** which counts as part of the library (draft.stet).
- **A browser holds at most 200 drawn tiles, and adding more changes or removes none of them.** Deleting one is refused just when the scene uses it, and removes no other (drawn.stet). That a new tile or a file is accepted whenever there's room is only tested, as is what other tabs do to these tiles.
- **Undo keeps every tile that's noted as added in the editor,** and an edit drops that note only if it removes the tile. An Undo that's refused changes no history (history.stet). That the editor makes the note is only tested. So are Redo, what else Undo brings back or takes out, and that it's refused only for lack of room, which history.tests compares with a model.

### Saving and opening
- **A saved scene opens with the same tile, turn and palette in every cell,** as long as the library still has those tiles (saved.stet).
- **A file opens as its scene in any browser that accepts it,** whatever else has been drawn there. It carries just the drawn tiles that the scene uses (saved.stet).
- **Every entry of a damaged scene is either used or counted as left out.** Each cell gets its last usable entry, and the holes that are named are just those that had an entry (saved.stet).
- **A drawn tile that fails the check for damage is counted, and never taken in.** All the others are kept, if the list has at most 200 tiles and repeats no id (saved_tiles.stet). The check itself, that a tile still matches its id, is only tested. So is the fact that the editor's tiles pass it, which the proof about files relies on.

Those last two rules start from the entries and tiles that were found in the text. Finding them in damaged text is only tested, and lost drawn tiles can be undercounted there.

The proofs about cards and saving suppose that no two tiles share an id. That's proved for the drawn tiles, and tested for the generated ones. That two different drawings never get the same id rests on SHA-256. If they did, the second would be refused, which is checked on every call.

## What's only tested
- The facets' counts, the order of equally close fits, and the order in which Next hole goes.
- That of several looks with one picture, the plainest is kept, so switching off turns or swaps hides no fit that doesn't need them.
- That a mirrored or flipped tile takes a turn that the library lists. That's tried for every generated look, and for each kind of symmetry. The selection, the message, the step of Undo and that the library is unchanged are tested by example (reflecting.tests).
- That Fill all finishes each starter and an empty scene, with the generated tiles. With 200 drawn tiles, it can leave a hole in an empty scene.
- The generated art, which designs are upright, the starter scenes and the PNGs. A saved scene names its tiles by id, so checksums guard each id's title and permissions, and its colors in every turn and palette.
- All that the page shows and does. session.tests plays three fixed random sessions beside a model, one of them with drawn tiles. After each step, it compares the scene's picture, marks and crosses, the counts, the close-up and every card's words with what the rules say, and the pictures of two cards. Saving, files, undo across tabs, the keys, the phone layout and where a mark lies on the screen are tested by example.
- That a tile is tried only while the pointer or the keys are on its card, in three fixed random runs (trying.tests). They imitate what a visit to another browser tab does to the focus, and a real visit was tried by hand.
- That a card keeps its look through each kind of step that keeps its cell selected (session.tests).
- That a reload asks just when Close would, and that the editor says when there's no room (views/editor.tests). Leaving by Back or another address, and choosing to stay, were only tried by hand.
- That wrong pixels are painted pink, and a stranded hole with amber stripes and a cross. views/paint.tests reads a screenshot of one example of each. No other painted colors are checked.
- That damage is reported however it arrives: as the page opens, from another tab, or in a file. damage.tests draws damaged scenes, and compares the page with a model.
- Painting, by mouse and by finger, the rule for names, and the palette that a hole starts in (views/editor.tests). The editor can't be painted in by keys alone.
- That no change is saved over a scene that its tab hasn't shown. Two tabs that save at once can still lose one change, since the browser has no lock. That's usually a matter of milliseconds, but it lasts for as long as Fill all runs. If storage has room for the scene but not for a new drawn tile, the next change tries again, and a reload before then reports that tile's cells as holes.
- That a card's arrows, the filters and a sheet's looks stay put as they're clicked, in four sizes of window, and that a zoomed scene follows the keys without leaving its frame (layout.tests). In those sizes, with a mouse or a touch screen, the editor doesn't scroll sideways, and has room for its Close button's focus ring.

Speed was only measured by hand, in Chromium. With 200 drawn tiles of 32 looks each, a click on a hole took 0.1 to 0.4 s, against 0.1 s with none, and Fill all has taken 10 s on an empty scene. Mirroring or flipping a scene of 144 such tiles took about 0.6 s, including the test's two clicks. With 200 such tiles and 200 steps behind it, an Undo took 0.1 s.

## The code
In site/src, rules/ has the rules, art/ generates the tiles and scenes, state/ has the vars, and views/ draws them.

The page uses Stet's look, panes, zoomable, icons, dialog, toasts, menus, tooltips, shortcuts and uploads' FileButton. It leaves out combobox's MultiSelect, because a facet's few choices and their counts should all be in view at once. It leaves out tabs so that exact and near fits can be compared in one list. The editor's drawing isn't zoomable, since a drag there has to paint.
