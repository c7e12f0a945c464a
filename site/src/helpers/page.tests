// Opening the page, finding its parts, and reading them back.
import codec
import test_tabs { BrowserTab, css, open_blank_tab, open_tab, role }
import ../rules/saved { Saved }
import ../rules/saved_tiles { SavedTiles }
import ../rules/scene { Scene }
import ../rules/tile { Tile }

// Opens the page with `scene` as the one that was saved.
pub fn open_with(scene: Scene) -> BrowserTab { open_with_text(Saved.of(scene).text()) }

pub fn open_with_text(stored: Str) -> BrowserTab {
  tab = open_blank_tab()
  tab.store(:local, "scene", stored)
  tab.visit("/")
  tab
}

// Opens the page in a browser that holds some drawn tiles too.
pub fn open_with_drawn(scene: Scene, tiles: [Frozen<Tile>], browser: Str = "drawn") -> BrowserTab {
  tab = open_blank_tab(browser: browser)
  tab.store(:local, "drawn", SavedTiles { tiles }.text())
  tab.store(:local, "scene", Saved.of(scene).text())
  tab.visit("/")
  tab
}

// Nearly every tile fits a sparse scene, and listing just one terrain keeps a test quick.
pub fn open_listing(terrain: Str, scene: Scene) -> BrowserTab {
  tab = open_with(scene)
  tab.click(terrain)
  tab
}

// Harbor village with Lane by Ines placed at B5, which leaves 10 holes.
pub fn open_lane_scene() -> BrowserTab {
  tab = open_tab("/")
  tab.click(cell("B5"))
  tab.click("Place Lane by Ines")
  tab
}

// Picks from the Scene menu.
pub fn choose(tab: BrowserTab, item: Str) {
  tab.click(role(:button, "Scene"))
  tab.click(item)
}

pub fn choose_file(tab: BrowserTab, body: [u8]) {
  tab.add_file("scene.json", "application/json", body)
  choose(tab, "Open a file")
  tab.type(css("input[type=file]"), "scene.json")
}

pub fn open_sheet(tab: BrowserTab, title: Str) {
  tab.click("Browse all")
  tab.click("About {title}")
}

pub fn download(tab: BrowserTab, item: Str = "Save to a file") -> List<u8> {
  choose(tab, item)
  tab.downloads().last()?.body else panic("nothing was downloaded")
}

pub fn picture(tab: BrowserTab) -> List<u8> { png_of(tab, "#scene-image") }

pub fn stored_text(tab: BrowserTab) -> Text {
  tab.stored(:local, "scene") else panic("no scene is stored")
}

pub fn notices(tab: BrowserTab) -> List<Text> {
  tab.texts(css(".toast")).map(text => text.replace(" ×", ""))
}

// The line under the scene.
pub fn progress(tab: BrowserTab) -> Text { tab.texts(css(".progress p")).join("") }

// The page gives this while the selected cell has a neighbor.
pub fn library_size(tab: BrowserTab) -> Int {
  line = tab.texts(css("#results header p")).join("")
  line.cut(' ').0.to_int() else panic("no size is shown")
}

// The button of a cell such as "H6".
pub fn cell(name: Str) -> Text { css(".cell[aria-label^='{name}:']") }

// The selector of one tile's card, while a cell is selected. A title is as in "Lane by Ines".
pub fn card(title: Str) -> Text { ".offer:has([aria-label='Place {title}'])" }

// The selector of what's drawn over a cell, in one part of the page.
pub fn in_cell(part: Str, column: Int, row: Int) -> Text {
  "{part} g[transform='translate({16 * column} {16 * row})']"
}

// Each card on the shelf "exact", "near" or "all", as in "Lane by Ines".
pub fn cards(tab: BrowserTab, shelf: Str) -> List<Text> {
  (names, artists) = (tab.texts(css(".{shelf} .name")), tab.texts(css(".{shelf} .artist")))
  List.filled_by(names.size, at => "{names[at]} by {artists[at]}")
}

// What the scene says is in a cell, as in "Lane by Ines" or "hole".
pub fn contents(tab: BrowserTab, name: Str) -> Text {
  tab.name_of(cell(name)).replace("{name}: ", "")
}

// The (x, y) in its tile of each pixel that's marked in one part of the page, in order.
pub fn marks(tab: BrowserTab, part: Str) -> List<(Int, Int)> {
  List
    .filled_by(tab.count(css("{part} .mark")), at => {
      mark = css("{part} .mark:nth-of-type({at + 1})")
      (tab.attribute(mark, "x")?.to_int() else -1, tab.attribute(mark, "y")?.to_int() else -1)
    })
    .sorted()
}

// The PNG that an SVG image shows.
pub fn png_of(tab: BrowserTab, selector: Str) -> List<u8> {
  url = tab.attribute(css(selector), "href") else panic("it has no picture")
  codec.from_base64(url.replace("data:image/png;base64,", "")) else panic("it isn't base64")
}
