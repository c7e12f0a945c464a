// Drives the page beside a plain model of its state, and reads it all back after each step.
import json
import random { Rng }
import test_tabs { BrowserTab, css, wait }
import ./art/collective
import ./art/starters { Starter }
import ./helpers/page { choose, open_with, open_with_drawn }
import ./helpers/screen { Face, name_of, title_of }
import ./rules/drawn { sealed }
import ./rules/fill { fill }
import ./rules/look { Look, all_looks }
import ./rules/offers { Filters, Offer }
import ./rules/saved { Saved }
import ./rules/scene { Cell, Scene, all_cells }
import ./rules/search { Candidate }
import ./rules/shelves { shelve }
import ./rules/survey
import ./rules/tile { Artist, Tile, TileId }

with test_tabs

// A starter with more holes, and some tiles that were put down without a look at their neighbors.
fn spoiled(starter: Starter, library: [Look], edit rng: Rng) -> Scene {
  var scene = starter.lay(library)
  for _ in 0..25 { scene.put(all_cells[rng.below(144)], none) }
  for _ in 0..6 { scene.put(all_cells[rng.below(144)], rng.choice(library)) }
  scene
}

test "every bad seam and dead hole of a spoiled scene is drawn and counted" {
  set_time_limit(120s)
  library = all_looks(collective.draw_library())
  var rng = random.new(1)
  for starter in Starter.all {
    scene = spoiled(starter, library, edit rng)
    screen.expect_scene(open_with(scene), library, scene)
  }
}

test "a scene with no holes is finished only if every seam matches" {
  set_time_limit(120s)
  library = all_looks(collective.draw_library())
  finished = fill(library, Starter.harbor.lay(library), 0)
  sea_in_the_woods = finished.after_putting(all_cells[0], finished.at(all_cells[143]))
  for (scene, is_finished) in [(finished, true), (sea_in_the_woods, false)] {
    tab = open_with(scene)
    screen.expect_scene(tab, library, scene)
    expect (tab.count(css(".done")) == 1) == is_finished
  }
}

test "a tile's sheet shows each of its looks, and every hole that the chosen one joins" {
  set_time_limit(120s)
  library = all_looks(collective.draw_library())
  var rng = random.new(3)
  scene = spoiled(:harbor, library, edit rng)
  tab = open_with(scene)
  tab.click("Browse all")
  for title in ["Beach by Ines", "Road end by Yuki", "Oak by Bram"] {
    tab.click("About {title}")
    for at, look in library.filter(each => title_of(each) == title) {
      if at > 0 and survey.holes_joined_by(scene, look).is_empty() { continue }
      tab.click(css(".looks button:nth-child({at + 1})"))
      screen.expect_sheet(tab, library, scene, look)
    }

    tab.click("Close")
  }
}

test "Fill all keeps what was there, saves what it adds, and counts truly" {
  set_time_limit(120s)
  library = all_looks(collective.draw_library())
  var rng = random.new(4)
  before = spoiled(:blossom_farm, library, edit rng)
  tab = open_with(before)

  // It goes by the whole library, whatever the filters say.
  tab.click("Sea")
  tab.click("Fill all")
  after =
    json.decode<Saved>(tab.stored(:local, "scene") else "").restore(collective.draw_library()).scene
  screen.expect_scene(tab, library, after)
  expect all_cells.all(cell => before.is_hole(cell) or after.at(cell) == before.at(cell))
  expect survey.misfits(after) == survey.misfits(before)
  expect after.holes() == survey.dead_holes(library, after)

  (filled, left) = (before.holes().size - after.holes().size, after.holes().size)
  expect tab.is_visible("Filled {filled} holes, and found no exact fit for {left}.")
}

type Step =
  | pick_hole
  | pick_cell
  | pick_again
  | next_hole
  | browse
  | point
  | turn_card
  | place
  | lift
  | mirror
  | flip
  | undo
  | redo
  | artist
  | terrain
  | turns
  | swaps
  | tolerance
  | reset
  | reload

data Model {
  library: List<Look>,
  scene: Scene,
  past: List<Scene> = [],
  future: List<Scene> = [],
  selected: Cell? = none,
  filters: Filters = Filters {},
  turned_to: Map<TileId, Look> = Map(),  // By tile id, for each card whose arrows have been used.
}

fn Model.select(edit self, cell: Cell?) {
  if cell != @selected { @turned_to.clear() }
  @selected = cell
}

fn Model.put(edit self, cell: Cell, look: Look?) {
  if @scene.at(cell) == look { return }
  @past.push(@scene)
  @future.clear()
  @scene.put(cell, look)
}

// Each tile becomes the library's look that has its pixels the other way round, unless it's
// upright.
fn Model.reflect(edit self, is_mirror: Bool) {
  var next = Scene()
  for cell in all_cells {
    look = @scene.at(cell) else continue
    pixels = look.picture.chunks(16).map(row => List.filled_by(16, x => row[x]))
    wanted = if is_mirror { pixels.map(row => row.reversed()) } else { pixels.reversed() }
    picture = wanted.flat_map(row => row)
    found = @library.first_where(other => {
      other.tile == look.tile and other.palette == look.palette and other.picture[..] == picture
    })

    next.put(across_from(cell, is_mirror), if look.tile.is_upright { look } else { found })
  }

  @past.push(replace(edit @scene, next))
  @future.clear()
  cell = across_from(@selected else return, is_mirror)
  @select(cell)
  if @scene.at(cell) is some(look) { _ = @turned_to.swap_remove(look.tile.id) }
}

fn across_from(cell: Cell, is_mirror: Bool) -> Cell {
  if is_mirror {
    Cell { ..cell, column: 15 - cell.column }
  } else {
    Cell { ..cell, row: 8 - cell.row }
  }
}

fn Model.candidates(self) -> List<Candidate> {
  cell = @selected else return @library.map(look => Candidate { look, clashes: [], dead_ends: [] })
  search.search(@library, @scene, cell)
}

fn Model.face(self, offer: Offer) -> Face {
  placed = offer.ways.find_where(way => @selected is some(cell) and @scene.at(cell) == way.look)
  chosen = offer.ways.find_where(way => @turned_to.get(offer.tile_id) == way.look)
  number = chosen else placed else 0
  Face { way: offer.ways[number], number, way_count: offer.ways.size }
}

fn toggled<T: Equal + Copy + Owned>(chosen: [T], choice: T) -> List<T> {
  if chosen.has(choice) { chosen.filter(other => other != choice) } else { chosen + [choice] }
}

// The clock stands still between steps, so two clicks could make a double one, which zooms in.
fn click_cell(tab: BrowserTab, cell: Cell) {
  wait(1s)
  tab.click(page.cell(name_of(cell)))
}

// Takes a step in both. Returns false if it can't be taken just now.
fn Model.take_step(edit self, tab: BrowserTab, step: Step, edit rng: Rng) -> Bool {
  listed = offers.offers(@candidates(), @filters)
  match step {
    :pick_hole | :pick_cell => {
      cell =
        rng.choice(if step == :pick_hole { @scene.holes() } else { all_cells }) else return false
      click_cell(tab, cell)
      @select(cell)
    }
    :pick_again => click_cell(tab, @selected else return false)
    :next_hole => {
      tab.click("Next hole")
      @select(survey.next_hole(@scene, @selected))
    }
    :browse => {
      if @selected is none { return false }
      tab.click("Browse all")
      @select(none)
    }
    :point => {
      cell = @selected else return false
      way = @face(rng.choice(listed) else return false).way
      tab.hover("Place {title_of(way.look)}")
      screen.expect_preview(tab, @library, @scene, way, cell)
      screen.expect_close_up(tab, @scene, way, cell)
    }
    :turn_card => {
      offer = rng.choice(listed.filter(each => each.ways.size > 1)) else return false
      (label, change) = if rng.chance(0.5) { ("Next", 1) } else { ("Previous", -1) }
      tab.click("{label} look of {title_of(offer.ways[0].look)}")
      number = (@face(offer).number + change).floor_mod(offer.ways.size)
      @turned_to[offer.tile_id] = offer.ways[number].look
      if @selected is some(cell) { screen.expect_close_up(tab, @scene, @face(offer).way, cell) }
    }
    :place => {
      cell = @selected else return false
      look = @face(rng.choice(listed) else return false).way.look
      tab.click("Place {title_of(look)}")
      @put(cell, look)
    }
    :lift => {
      cell = @selected else return false
      if @scene.is_hole(cell) { return false }
      tab.click("Lift out")
      @put(cell, none)
    }
    :mirror | :flip => {
      choose(tab, if step == :mirror { "Mirror the scene" } else { "Flip the scene" })
      @reflect(step == :mirror)
    }
    :undo => {
      earlier = @past.pop() else return false
      tab.click("Undo")
      @future.push(replace(edit @scene, earlier))
    }
    :redo => {
      later = @future.pop() else return false
      tab.click("Redo")
      @past.push(replace(edit @scene, later))
    }
    :artist => {
      artist = Artist.all[rng.below(Artist.all.size)]
      tab.click(artist.label)
      @filters.artists = toggled(@filters.artists, artist)
    }
    :terrain => {
      terrain = (rng.choice(@candidates()) else return false).look.tile.terrain
      tab.click(terrain.label)
      @filters.terrains = toggled(@filters.terrains, terrain)
    }
    :turns => {
      tab.click("Turns")
      @filters.allows_turns = not @filters.allows_turns
    }
    :swaps => {
      tab.click("Palette swaps")
      @filters.allows_swaps = not @filters.allows_swaps
    }
    :tolerance => {
      if @selected is none { return false }
      @filters.tolerance = (@filters.tolerance + rng.between(1, 15)) % 16
      tab.type("Most pixels off", "{@filters.tolerance}")
    }
    :reset => {
      if @filters == (Filters {}) { return false }
      tab.click("Reset filters")
      @filters = Filters {}
    }
    :reload => {
      tab.reload()
      self = opened(@library, @scene)
    }
  }

  true
}

// The page opens at H6, or else at the first hole.
fn opened(library: [Look], scene: Scene) -> Model {
  h6 = Cell { column: 7, row: 5 }
  Model { library, scene, selected: if scene.is_hole(h6) { h6 } else { scene.holes().first() } }
}

fn Model.expect_shown(self, tab: BrowserTab, edit rng: Rng) {
  screen.expect_scene(tab, @library, @scene)
  expect tab.is_disabled("Undo") == @past.is_empty()
    and tab.is_disabled("Redo") == @future.is_empty()

  candidates = @candidates()
  listed = offers.offers(candidates, @filters)
  screen.expect_facets(tab, offers.facet_counts(candidates, @filters), @filters)
  expect tab.count(css(".cell[aria-pressed=true]")) == Int(@selected is not none)
  cell = @selected else {
    screen.expect_shelf(tab, "all", listed.map(offer => @face(offer)), @scene, none)
    return
  }

  expect tab.attribute(page.cell(name_of(cell)), "aria-pressed") == "true"
  placed = @scene.at(cell).map(look => search.judge(@library, @scene, cell, look))
  screen.expect_close_up(tab, @scene, placed, cell)

  shelves = shelve(listed)
  screen.expect_shelf(tab, "exact", shelves.exact.map(offer => @face(offer)), @scene, cell)
  screen.expect_shelf(tab, "near", shelves.near.map(offer => @face(offer)), @scene, cell)
  if shelves.exact.is_empty() {
    is_hidden = candidates.any(found => found.is_exact())
    expect tab.is_visible("There's an exact fit, but the filters hide it.") == is_hidden
  }

  // Reading every card's picture would be slow.
  for offer in rng.sample(listed, 2) {
    way = @face(offer).way
    screen.expect_trial(tab, "[aria-label='Place {title_of(way.look)}']", way, cell)
  }
}

// Each kind of step is taken at least once, and these more often.
const common_steps: List<Step> = [
  :pick_hole, :pick_cell, :point, :point, :turn_card, :place, :place, :reset, :undo,
]

// `drawn` goes from the oldest tile.
fn play(starter: Starter, seed: Int, drawn: [Frozen<Tile>] = []) {
  library = all_looks(drawn.reversed() + collective.draw_library())
  var rng = random.new(seed)
  var model = opened(library, spoiled(starter, library, edit rng))
  tab = if drawn.is_empty() { open_with(model.scene) } else { open_with_drawn(model.scene, drawn) }
  var untaken = Step.all + common_steps
  for _ in 0..200 {
    step = rng.choice(Step.all + common_steps + untaken + untaken) else panic("there are steps")
    if not model.take_step(tab, step, edit rng) { continue }
    tab.hover(css("h1"))
    model.expect_shown(tab, edit rng)
    if untaken.find(step) is some(at) { untaken.remove(at) }
    if untaken.is_empty() { break }
  }

  expect untaken == []
}

// B5 is in the middle row, so a flip leaves it selected.
const steps_that_keep_b5: List<Step> = [
  :pick_again, :point, :place, :lift, :flip, :undo, :redo, :artist, :terrain, :turns, :swaps,
  :tolerance, :reset,
]

// A session seldom turns a card and then stays in its cell, so this turns some before every step.
test "while its cell stays selected, a card keeps its look whenever that's listed" {
  set_time_limit(480s)
  library = all_looks(collective.draw_library())
  var rng = random.new(6), model = opened(library, Starter.harbor.lay(library))
  tab = open_with(model.scene)
  tab.click(page.cell("B5"))
  model.select(Cell { column: 1, row: 4 })
  for step in steps_that_keep_b5 + steps_that_keep_b5.reversed() {
    for each in [Step.turn_card, :turn_card, step] {
      _ = model.take_step(tab, each, edit rng)
      tab.hover(css("h1"))
    }

    model.expect_shown(tab, edit rng)
  }
}

test "a session in the harbor agrees with the model" {
  set_time_limit(300s)
  play(:harbor, 1)
}

test "a session in the winter pass agrees with the model" {
  set_time_limit(300s)
  play(:winter_pass, 2)
}

// Each is a copy of a generated tile, with one pixel changed in its top row.
fn drawn_copies(count: Int, edit rng: Rng) -> List<Frozen<Tile>> {
  var copies = List<Frozen<Tile>>()
  for at, source in rng.sample(collective.draw_library(), count) {
    var tile = Tile { ..source.value, name: "Copy {at}" }
    tile.drawing[rng.below(16)] = :grass_light
    copies.push(Frozen.of(sealed(tile)))
  }

  copies
}

test "a session with drawn tiles agrees with the model" {
  set_time_limit(480s)
  var rng = random.new(5)
  play(:harbor, 5, drawn: drawn_copies(80, edit rng))
}
