// The unfinished scenes that the page offers. Each is laid from the library, by following a plan.
import random
import ../rules/look { Look }
import ../rules/palette { Palette }
import ../rules/picture { Side, border_pixel, tile_size }
import ../rules/scene { Cell, Scene, all_cells }
import ../rules/tile { Drawing }
import ./collective
import ./designs { Design, designs }
import ./ground { Cover, Ground }
import ./plans

pub table Starter | label: Str       | plan: Str {
  harbor          | "Harbor village" | plans.harbor
  winter_pass     | "Winter pass"    | plans.winter_pass
  blossom_farm    | "Blossom farm"   | plans.blossom_farm
}

// It's autumn on the island beyond the harbor.
table palette_at(starter: Starter, column: Int) -> Palette {
  :harbor       | 0..=10 => :summer
  :harbor       | _      => :autumn
  :winter_pass  | _      => :winter
  :blossom_farm | _      => :spring
}

pub fn Starter.lay(self, library: [Look]) -> Scene {
  lines = @plan.lines()
  plain = designs.filter(design => design.sprite is none).map(design => design.name)
  var scene = Scene(), rng = random.new(Int(self))
  for cell in all_cells {
    center = symbol(lines, cell, 1, 1)
    if center == '?' { continue }
    names = Set.of(if landmark(center) is some(name) { [name] } else { plain })
    model = collective.draw(design_at(lines, cell), :untextured, edit rng)
    palette = palette_at(self, cell.column)
    choices =
      library.filter(look => has_borders_of(look, model, palette) and names.has(look.tile.name))
    scene.put(cell, rng.choice(choices))
  }

  scene
}

// `x` and `y` go from 0 to 2, across the cell. Each line begins with the plan's frame.
fn symbol(lines: [Str], cell: Cell, x: Int, y: Int) -> u8 {
  lines[2 * cell.row + y].bytes[1 + 2 * cell.column + x]
}

fn design_at(lines: [Str], cell: Cell) -> Design {
  corners = [(0, 0), (2, 0), (0, 2), (2, 2)].map(((x, y)) => symbol(lines, cell, x, y))
  gates = [(1, 0), (2, 1), (1, 2), (0, 1)].map(((x, y)) => symbol(lines, cell, x, y))
  Design {
    name: cell.name(),
    terrain: :meadow,
    ground: ground_for(corners),
    roads: Side.all.filter(side => gates[Int(side)] == '+'),
    rivers: Side.all.filter(side => gates[Int(side)] == '%'),
  }
}

fn ground_for(corners: [u8]) -> Ground {
  covers: List<(u8, Cover)> = [('=', :depths), ('*', :woods), ('^', :rock), ('#', :crops)]
  (sign, cover) = covers.first_where(((each, _)) => corners.has(each)) else ('.', :land)
  Ground {
    cover,
    corners: [corners[0] == sign, corners[1] == sign, corners[2] == sign, corners[3] == sign],
  }
}

fn has_borders_of(look: Look, model: Drawing, palette: Palette) -> Bool {
  for along in 0..tile_size {
    for side in Side.all {
      at = border_pixel(side, along).index()
      if look.picture[at] != palette.color(model[at]) { return false }
    }
  }

  true
}

table landmark(letter: u8) -> Text? {
  'A'  => "Camp"
  'B'  => "Bridge"
  'C'  => "Cottage"
  'E'  => "Reef"
  'F'  => "Fountain"
  'G'  => "Mine"
  'H'  => "Old stones"
  'I'  => "Inn"
  'K'  => "Peak"
  'L'  => "Lighthouse"
  'M'  => "Windmill"
  'N'  => "Pine"
  'O'  => "Oak"
  'P'  => "Pier"
  'R'  => "Barn"
  'S'  => "Sheep"
  'T'  => "Watchtower"
  'V'  => "Sailboat"
  'W'  => "Whale"
  'X'  => "Scarecrow"
  else => none
}
