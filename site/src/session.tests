import json
import random { Rng }
import test_tabs { BrowserTab, css, open_blank_tab }
import ./art/collective
import ./art/starters { Starter }
import ./rules/fill { fill }
import ./rules/look { Look, all_looks }
import ./rules/saved { Saved }
import ./rules/scene { Cell, Scene, all_cells }
import ./screen

with test_tabs

fn open_with(scene: Scene) -> BrowserTab {
  tab = open_blank_tab()
  tab.store(:local, "scene", json.encode(Saved.of(scene)))
  tab.visit("/")
  tab
}

// A starter with more holes, and some tiles that were put down without a look at their neighbors.
fn spoiled(starter: Starter, library: [Look], edit rng: Rng) -> Scene {
  var scene = starter.lay(library)
  for _ in 0..25 { scene.put(all_cells[rng.below(144)], none) }
  for _ in 0..6 { scene.put(all_cells[rng.below(144)], rng.choice(library)) }
  scene
}

test "every bad seam and dead hole of a spoiled scene is drawn and counted" {
  set_time_limit(120s)
  library = all_looks(collective.draw_library())
  var rng = random.new(1)
  for starter in Starter.all {
    scene = spoiled(starter, library, edit rng)
    screen.expect_scene(open_with(scene), library, scene)
  }
}

test "a scene with no holes is finished only if every seam matches" {
  set_time_limit(120s)
  library = all_looks(collective.draw_library())
  finished = fill(library, Starter.harbor.lay(library), 0)
  sea_in_the_woods = finished.after_putting(all_cells[0], finished.at(all_cells[143]))
  for (scene, is_finished) in [(finished, true), (sea_in_the_woods, false)] {
    tab = open_with(scene)
    screen.expect_scene(tab, library, scene)
    expect (tab.count(css(".done")) == 1) == is_finished
  }
}
