// Which card is being tried in the scene. The whole rule is here, and other files only say what has
// happened.
//
// A card is tried from when the pointer enters it, the focus comes to it or one of its arrows is
// used. That ends when the pointer leaves, or the focus does while the pointer is elsewhere. It
// also ends when a tile is placed, a cell is selected, the editor opens or the card goes.
import ../rules/tile { TileId }

pub var tried: TileId? = none

// The browser gives a card the focus back when a dialog closes, or its tab is shown again. That
// should try the card only if the keys were trying it, and these two tell which it is.
var last_focused: TileId? = none
var is_using_keys = false

// Each card has one of these, and passes it the card's own events.
pub helper card(tile_id: TileId) {
  var has_pointer = false

  pub fn pointer_entered() {
    @has_pointer = true
    @tried = tile_id
  }

  pub fn pointer_left() {
    @has_pointer = false
    @tried = none
  }

  pub fn focus_entered() {
    if @is_using_keys or @last_focused != tile_id { @tried = tile_id }
    @last_focused = tile_id
  }

  pub fn focus_left() {
    if not @has_pointer { @tried = none }
  }
}

pub fn card_id(tile_id: TileId) -> HtmlName { "card-{tile_id.text()}" }

// A card that's removed, or drawn anew on the other shelf, hears of no pointer or focus leaving.
task end_with_its_card {
  restart on @tried

  tile_id = @tried else return
  await Window.wait_for_match("#{card_id(tile_id)}")
  @tried = none
}

// A finger has left the card by the time that its tap counts, so the arrow itself tries the card.
pub fn arrow_used(tile_id: TileId) { @tried = tile_id }

// Any Tab counts, since it's heard before the focus has moved to a card or anywhere else.
pub fn key_pressed(event: KeyEvent) {
  if event.key == "Tab" and not (event.ctrl or event.alt or event.meta) { @is_using_keys = true }
}

// The card may still have the focus from the last hole, and then it wouldn't hear of this.
pub fn keys_jumped_to(tile_id: TileId?) {
  @is_using_keys = true
  @tried = tile_id
}

pub fn pointer_pressed() { @is_using_keys = false }

// If the keys opened the editor from a card, they try that card again when it closes.
pub fn editor_opened() { @tried = none }

// A card that stayed tried would look placed, after an Undo or in the next cell.
pub fn placed_or_selected() {
  @tried = none
  @is_using_keys = false
}
