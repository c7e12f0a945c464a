// The dialog in which a tile is drawn.
import icons { Icon }
import widgets/dialog
import widgets/shortcuts { Command }
import ../rules/borders { Unmatchable, unmatchable }
import ../rules/drawn { longest_name }
import ../rules/palette { Ink, Palette }
import ../rules/picture { tile_size }
import ../rules/scene { Cell }
import ../rules/tile { Artist, Terrain }
import ../state/editor
import ../state/library
import ../state/work
import ./pictures { AtCell, InPlace, Trial }
import ./words

// How many of its neighbors' pixels show round the tile.
const margin = 4

type Deed = undo | redo | close

const commands: List<Command<Deed>> = [
  Command { id: Deed.undo, label: "Undo stroke", keys: "mod+z" },
  Command { id: Deed.redo, label: "Redo stroke", keys: "mod+shift+z" },

  // Left to the browser, a second Escape shuts the dialog before the question can be answered.
  Command { id: Deed.close, label: "Close", keys: "escape" },
]

pub view Editor() {
  var listener = shortcuts.Listener()

  fn press(event: KeyEvent) {
    deed = @listener.press(event, commands) else return
    match deed {
      :undo => editor.step_back()
      :redo => editor.step_forward()
      :close => editor.close()
    }
  }

  cell = editor.cell else return

  <dialog.Dialog
    class="editor"
    aria-label="Draw a tile for {cell.name()}"
    on.close={editor.close()}
    on.keydown={press(event)}
  >
    <header>
      <h2>"Draw a tile for {cell.name()}"</h2>
      <button type="button" class="ghost icon" aria-label="Close" on.click={editor.close()}>
        <Icon name={icons.x}/>
      </button>
    </header>
    if library.drawn.is_full() {
      <p class="alert warning no-room" role="alert">
        "{library.no_room} There's no room for another until one is deleted."
      </p>
    }
    <div class="halves">
      <div><Canvas cell={cell}/></div>
      <div>
        <Inks/>
        <Tools cell={cell}/>
        <Details cell={cell}/>
      </div>
    </div>
  </dialog.Dialog>
}

view Canvas(cell: Cell) {
  live way = editor.draft.judge(library.looks, work.scene, cell)

  <div
    class="canvas"
    class.picking={editor.is_picking}
    role="img"
    aria-label="The drawing, with its neighbors round it"
    on.pointerdown={if event.button == 0 { editor.press(event.id, pixel_under(event)) }}
    on.pointermove={editor.drag(event.id, pixel_under(event))}
    on.pointerup={editor.release(event.id)}
    on.pointercancel={editor.release(event.id)}
  >
    <InPlace cell={cell} margin={margin}>
      <Trial way={@way} cell={cell}/>
      <AtCell cell={cell}>
        for at in 1..tile_size {
          <path class="rule" d="M{at} 0v{tile_size}M0 {at}h{tile_size}"/>
        }
      </AtCell>
    </InPlace>
  </div>
  <p class="findings" role="status">
    <strong class={if @way.is_exact() { "good" } else { "bad" }}>
      "{words.verdict(@way)}."
    </strong>
    if not @way.dead_ends.is_empty() {
      <span class="caution">" Nothing would fit {words.stranded(@way, cell)}."</span>
    }
  </p>
}

fn pixel_under(event: PointerEvent) -> (Int, Int) {
  scale = F64(tile_size + 2 * margin) / event.width
  (whole(event.x * scale) - margin, whole(event.y * scale) - margin)
}

fn whole(length: F64) -> Int { length.floor().to_int() else panic("the canvas has no size") }

view Inks() {
  <div class="segmented" role="group" aria-label="Palette">
    for palette in Palette.all {
      <button
        type="button"
        class="small"
        aria-pressed={editor.draft.palette == palette}
        disabled={not editor.draft.may_have(palette)}
        on.click={editor.change_draft(it => it.set_palette(palette))}
      >
        {words.capitalized(palette.name)}
      </button>
    }
  </div>
  <div class="inks" role="group" aria-label="Color">
    for ink in Ink.all {
      color = editor.draft.palette.color(ink)
      <button
        type="button"
        class="plain"
        aria-label={words.ink_label(ink)}
        title={words.ink_label(ink)}
        aria-pressed={editor.ink == ink}
        style.background-color="rgb({color >> 16} {(color >> 8) & 0xff} {color & 0xff})"
        on.click={editor.choose_ink(ink)}
      ></button>
    }
  </div>
}

view Tools(cell: Cell) {
  <div class="row tools">
    <button
      type="button"
      class="small icon"
      aria-label="Pick a color"
      data-tip="Pick a color from the drawing"
      aria-pressed={editor.is_picking}
      on.click={editor.toggle_picking()}
    >
      <Icon name={icons.pipette}/>
    </button>
    <button
      type="button"
      class="small icon"
      aria-label="Undo stroke"
      data-tip="Undo stroke"
      disabled={not editor.can_undo}
      on.click={editor.step_back()}
    >
      <Icon name={icons.undo_2}/>
    </button>
    <button
      type="button"
      class="small icon"
      aria-label="Redo stroke"
      data-tip="Redo stroke"
      disabled={not editor.can_redo}
      on.click={editor.step_forward()}
    >
      <Icon name={icons.redo_2}/>
    </button>
    <button type="button" class="small" on.click={editor.match_borders(cell)}>
      "Match the borders"
    </button>
  </div>
  <p class="outcome muted" role="status">
    if editor.matched_count is some(count) {
      {outcome(count, unmatchable(work.scene, cell, editor.draft.palette), editor.draft.palette)}
    }
  </p>
}

fn outcome(changed: Int, left: Unmatchable, palette: Palette) -> Text {
  var said = if changed == 0 { Text("Changed nothing.") } else { "Changed {pixels(changed)}." }
  if left.missing_color > 0 {
    said.add(" The {palette.name} palette lacks the color for {pixels(left.missing_color)}.")
  }

  if left.two_colors > 0 {
    said.add(" Two neighbors disagree at {left.two_colors.with_noun("corner", "corners")}.")
  }

  said
}

fn pixels(count: Int) -> Text { count.with_noun("pixel", "pixels") }

// The focus goes to the new tile. If it went back to a card, that card's tile could cover it.
action add_and_place(cell: Cell) {
  skip if running

  if not editor.add_and_place(cell) { return }
  await next_draw()
  Window.focus("cell-{cell.index()}")
}

view Details(cell: Cell) {
  <form on.submit={add_and_place(cell)}>
    <label class="whole">
      "Name"
      <input
        autocomplete="off"
        value={editor.draft.name}
        on.input={editor.change_draft(it => it.name = copy value)}
      />
    </label>
    <label>
      "Artist"
      <select value={editor.draft.artist} on.change={editor.change_draft(it => it.artist = value)}>
        for artist in Artist.all { <option value={artist.name}>{artist.label}</option> }
      </select>
    </label>
    <label>
      "Terrain"
      <select
        value={editor.draft.terrain}
        on.change={editor.change_draft(it => it.terrain = value)}
      >
        for terrain in Terrain.all { <option value={terrain.name}>{terrain.label}</option> }
      </select>
    </label>
    <Permissions/>
    <div class="row whole">
      <button class="primary" disabled={not editor.draft.has_name()}>"Add and place"</button>
      if not editor.draft.has_name() {
        <small class="muted">"Give it a name of 1 to {longest_name} characters."</small>
      }
    </div>
  </form>
}

view Permissions() {
  <div class="permits whole">
    <label>
      <input
        type="checkbox"
        checked={editor.draft.is_upright}
        disabled={editor.draft.must_be_upright()}
        on.change={editor.change_draft(it => it.set_upright(checked))}
      />
      "Upright"
    </label>
    for palette in Palette.all.filter(other => other != editor.draft.palette) {
      <label>
        <input
          type="checkbox"
          checked={editor.draft.swaps.has(palette)}
          disabled={not editor.draft.may_have(palette)}
          on.change={editor.change_draft(it => it.set_swap(palette, checked))}
        />
        "{words.capitalized(palette.name)} swap"
      </label>
    }
  </div>
  if editor.draft.must_be_upright() or not Palette.all.all(each => editor.draft.may_have(each)) {
    <small class="muted whole">"A copy keeps the limits of the tile that it's drawn from."</small>
  }
}
