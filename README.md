# Tile That Fits Here

A pixel art tile library that you search by clicking a hole in a scene. It has 335 generated tiles by six imaginary artists, whose habits don't always agree. It's a web page with no server, written in Stet. Stet's pages are experimental, and this one has only been tried in Chromium.

    stet run --watch    # serves it at http://127.0.0.1:8080
    stet test           # runs the tests
    stet prove          # proves the claims
    stet release        # writes the site to site/dist

## Using it
- **Click a hole** to list its exact fits and then its near fits, whose wrong pixels are pink. Click a placed tile to replace it or lift it out.
- **Point at a card** to try it in the scene, and click to place it. Its arrows step through the turns and palettes that fit. Amber stripes warn of a hole that nothing could then fill.
- **Narrow the list** by artist and terrain, switch off turns or palette swaps, or set how near is near.
- **Browse all** and click a tile to search backward, for the holes that it fits.
- **Fill all** tries to finish the scene. The **Scene** menu has three unfinished scenes, an empty one, and PNG downloads. Press `?` for the keys.

One scene is kept in the browser. Undo lasts until a reload, or until another tab changes the scene.

## How the brief was read
- A border pixel matches if it has the same color as the pixel that it touches. Diagonal cells and the scene's edge ask for nothing.
- A flip counts as a turn, so an upright tile isn't mirrored either. Each artist says which palettes their tiles may be swapped to.
- A near fit has up to 8 wrong pixels, which can be set from 0 to 15. A corner counts once. If a tile fits exactly in a way that the filters allow, its near ways aren't listed.
- A hole can be filled only by an exact fit. Warnings and Fill all go by the whole library, whatever the filters say. A warning looks one hole ahead, and is given even if that hole was already hopeless.

## What's proved
These are claims in site/src/rules, and hold for any library and any scene.
- **Exact means exact.** The search calls a candidate exact just when it matches every touching pixel of every placed neighbor (fit.stet, search.stet).
- **Near fits list precisely the pixels that disagree,** each once (the same files).
- **Upright tiles are never turned,** and no tile takes a palette that it doesn't permit. That covers whatever is offered or placed, even from a saved scene that was edited by hand (look.stet).
- **Turns that look identical appear once** among a tile's looks, and no permitted picture is missing (look.stet). The search repeats none of the looks that it's given.
- **A candidate warns just when** it would leave a hole beside it that no look in the library fits exactly (outlook.stet, search.stet).
- **No exact fit is left out** of the list, unless the filters reject it (search.stet, offers.stet). What the filters reject is only tested.
- **Fill all never changes a placed tile** (fill.stet). That each tile it adds is an exact fit is checked on every call. It may leave a hole that a longer search would have filled.

## What's only tested
- That each turn moves the pixels as its name says.
- The facets and their counts, the order of the cards, and that each tile gets one card with no look repeated on it.
- The generated art, the starter scenes and the PNGs. A checksum guards the drawings, since a saved scene names its tiles by id.
- All that the page shows and does, such as where the marks are drawn, the counts under the scene, saving, undo, the keys and the phone layout.

## The code
In site/src, rules/ has the rules, art/ generates the tiles and scenes, state/ has the vars, and views/ draws them.

The page uses Stet's look, panes, zoomable, icons, dialog, toasts, menus, tooltips and shortcuts. It leaves out combobox's MultiSelect, because a facet's few choices and their counts should all be in view at once. It leaves out tabs so that exact and near fits can be compared in one list.
