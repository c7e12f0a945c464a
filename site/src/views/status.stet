// The line under the scene, which says how much is left to do.
import ../state/finder
import ../state/work

pub view Status() {
  holes = work.scene.holes().size

  <div class="progress">
    <p role="status">
      if work.is_finished {
        <strong class="done">"Finished! Every border matches."</strong>
      } else {
        <strong>{holes.with_noun("hole", "holes")}</strong>
      }
      if not work.dead_holes.is_empty() {
        <span class="dead">" · {work.dead_holes.size} that nothing fits"</span>
      }
      if not work.misfits.is_empty() {
        <span class="clashing">" · {work.misfits.size} tiles clash"</span>
      }
    </p>
    <button type="button" class="small" disabled={holes == 0} on.click={finder.select_next_hole()}>
      "Next hole"
    </button>
    <button
      type="button"
      class="small"
      data-tip="Fill the holes with exact fits from the whole library"
      disabled={holes == 0}
      on.click={work.fill_holes()}
    >
      "Fill all"
    </button>
  </div>
}
