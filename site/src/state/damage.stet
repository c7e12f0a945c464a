// The notices that say what was left out of a damaged scene. They stay until they're dismissed.
import widgets/toasts
import ../rules/saved { Restored }
import ../rules/saved_tiles { RestoredTiles }
import ../rules/scene { names_of }
import ./store { first_starter }
import ./work

const until_dismissed = 0s

task report_unreadable_scene {
  restart on store.is_unreadable

  if store.is_unreadable {
    notice = "Couldn't read the saved scene, so {first_starter.label} was opened instead."
    toasts.show(notice, kind: :warning, duration: until_dismissed)
  }
}

// What this tab saves is always sound, so its own edits don't repeat the notice.
task report_damaged_scene {
  restart on store.saved_scene, store.restored_tiles

  report_left_out(work.restored, store.restored_tiles, "the saved scene")
}

internal fn report_left_out(opened: Restored, tiles: RestoredTiles, source: Str) {
  var sentences = List<Text>()
  if tiles.left_out() > 0 {
    count = tiles.left_out().with_noun("drawn tile", "drawn tiles")
    sentences.push("Left out {count} that couldn't be used.")
  }

  if opened.left_out > 0 {
    sentences.push("Left out {opened.left_out.with_noun("entry", "entries")} of {source}.")
  }

  if not opened.holes.is_empty() {
    holes = if opened.holes.size == 1 { "a hole" } else { "holes" }
    sentences.push("That leaves {holes} at {names_of(opened.holes)}.")
  }

  if sentences.is_empty() { return }
  toasts.show(sentences.join(" "), kind: :warning, duration: until_dismissed)
}
