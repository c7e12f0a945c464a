import icons { Icon }
import uploads
import widgets/menus
import ../art/starters { Starter }
import ../rules/reflection { Reflection }
import ../state/downloads
import ../state/finder
import ../state/opening
import ../state/work
import ./keys

pub view Toolbar() {
  <div class="row toolbar">
    <button
      type="button"
      class="ghost icon"
      aria-label="Undo"
      data-tip="Undo"
      disabled={not work.can_undo}
      on.click={work.undo()}
    >
      <Icon name={icons.undo_2}/>
    </button>
    <button
      type="button"
      class="ghost icon"
      aria-label="Redo"
      data-tip="Redo"
      disabled={not work.can_redo}
      on.click={work.redo()}
    >
      <Icon name={icons.redo_2}/>
    </button>
    <button
      type="button"
      class="ghost icon"
      aria-label="How it works"
      data-tip="How it works"
      on.click={keys.show_help()}
    >
      <Icon name={icons.info}/>
    </button>
    <SceneMenu/>
  </div>
}

action open(starter: Starter?) {
  skip if running

  if await opening.start_over(starter) { finder.select(work.scene.holes().first()) }
}

action open_file(file: File) {
  queue if running

  if await opening.open_file(file) { finder.select(work.scene.holes().first()) }
}

fn reflect(how: Reflection) {
  if work.reflect(how) { finder.follow(how) }
}

view SceneMenu() {
  <menus.Menu>
    view label() { "Scene" <Icon name={icons.chevron_down}/> }
    for starter in Starter.all {
      <menus.MenuItem on.click={open(starter)}>
        <Icon name={icons.map}/>{starter.label}
      </menus.MenuItem>
    }
    <menus.MenuItem on.click={open(none)}>
      <Icon name={icons.square_dashed}/>"Empty scene"
    </menus.MenuItem>
    <hr/>
    <menus.MenuItem on.click={reflect(:mirror)}>
      <Icon name={icons.flip_vertical_2}/>"Mirror the scene"
    </menus.MenuItem>
    <menus.MenuItem on.click={reflect(:flip)}>
      <Icon name={icons.flip_horizontal_2}/>"Flip the scene"
    </menus.MenuItem>
    <hr/>
    <menus.MenuItem on.click={Window.click_match("#file-chooser", 0)}>
      <Icon name={icons.folder_open}/>"Open a file"
    </menus.MenuItem>
    <menus.MenuItem on.click={downloads.save_to_file()}>
      <Icon name={icons.save}/>"Save to a file"
    </menus.MenuItem>
    <hr/>
    for scale in [1, 4] {
      <menus.MenuItem on.click={downloads.save_png(scale)}>
        <Icon name={icons.download}/>"Download PNG at {scale}×"
      </menus.MenuItem>
    }
  </menus.Menu>

  // It's outside the menu, which has closed by the time that a file is chosen.
  <uploads.FileButton
    id="file-chooser"
    hidden
    accept=".json,application/json"
    multiple={false}
    on.files={for file in value { open_file(file) }}
  >
    "Scene file"
  </uploads.FileButton>
}
