// Proposes a look for every hole at once. Each hole starts with all the sets of borders that fit
// it. The hole with the fewest is settled, its neighbors drop whatever no longer joins it, and so
// on. It isn't trusted to get that right, since fill.stet checks that each proposal fits.
import random { Rng }
import ./fit { is_exact }
import ./look { Look }
import ./picture { Edge, Side, edge_of, opposite }
import ./scene { Cell, Scene, all_cells, cell_count }
import ./tile { Terrain }

// Looks that have the same four borders. Each different border has a number, from 0 up.
pub type Family { borders: List<Int>, looks: List<Look> }

pub fn families_of(library: [Look]) -> List<Family> {
  claim every family in result {
    every look in family.looks { library.has(look) }
  }

  var numbers = Map<Edge, Int>(), families = Map<List<Int>, List<Look>>()
  for look in library {
    var borders = List<Int>()
    for side in Side.all {
      unused = numbers.size
      borders.push(numbers.get_or_insert(edge_of(look.picture, side), unused))
    }

    families.get_or_insert(borders, []).push(look)
  }

  families.map((borders, looks) => Family { borders, looks })
}

// For each cell, the places in `families` of those that may still go there.
type Options = List<List<Int>>

// A hole that runs out of options is left out.
pub fn propose(families: [Family], scene: Scene, edit rng: Rng) -> List<(Cell, Look)> {
  claim every proposal in result {
    any family in families { family.looks.has(proposal.1) }
  }

  border_count = 1 + (families.flat_map(family => family.borders).max() else 0)
  var options: Options = all_cells.map(cell => first_options(families, scene, cell))
  var unsettled = scene.holes(), proposals = List<(Cell, Look)>()
  for hole in unsettled { narrow_from(hole, families, border_count, edit options) }
  rng.shuffle(edit unsettled)
  while next_to_settle(unsettled, options, proposals.size) is some(hole) {
    unsettled.retain(other => other != hole)
    uses = Terrain.all.map(terrain => proposals.count(((_, look)) => look.tile.terrain == terrain))
    weights = options[hole.index()].map(place => weight(families[place], uses))
    drawn = rng.weighted(weights) else continue
    chosen = options[hole.index()][drawn]
    options[hole.index()] = [chosen]
    narrow_from(hole, families, border_count, edit options)
    proposals.push((hole, plain_look(families[chosen], edit rng)))
  }

  proposals
}

// In a scene that's mostly empty, this many holes are settled at random, to sow different terrains.
const sown_count = 12

fn next_to_settle(unsettled: [Cell], options: Options, settled: Int) -> Cell? {
  if settled < sown_count and unsettled.size > cell_count / 2 { return unsettled[0] }
  unsettled.min_by(cell => options[cell.index()].size)
}

// A terrain gets less likely the more it's used, or one forest would take over the scene.
fn weight(family: Family, uses: [Int]) -> F64 {
  used = uses[Int(family.looks[0].tile.terrain)]
  F64(family.looks.size) / F64(4 + used).pow(3.0)
}

fn first_options(families: [Family], scene: Scene, cell: Cell) -> List<Int> {
  if not scene.is_hole(cell) { return [] }
  places = List.filled_by(families.size, place => Int(place))
  places.filter(place => is_exact(scene, cell, families[place].looks[0].picture))
}

// Drawn tiles can add thousands of families, so a cell that hasn't changed since it last narrowed
// its neighbors is passed over.
fn narrow_from(start: Cell, families: [Family], border_count: Int, edit options: Options) {
  var changed: List<Cell> = [start], done = Set<Cell>()
  while changed.pop() is some(cell) {
    // A hole that will stay empty asks nothing of its neighbors.
    if options[cell.index()].is_empty() or done.has(cell) { continue }
    done.add(cell)
    for side in Side.all {
      neighbor = cell.beside(side) else continue
      if options[neighbor.index()].is_empty() { continue }
      (outward, inward) = (Int(side), Int(opposite(side)))
      var is_shown = List.filled(border_count, false)
      for place in options[cell.index()] { is_shown[families[place].borders[outward]] = true }
      edit remaining = options[neighbor.index()]
      before = remaining.size
      remaining.retain(place => is_shown[families[place].borders[inward]])
      if remaining.size < before {
        changed.push(neighbor)
        _ = done.swap_remove(neighbor)
      }
    }
  }
}

// Of two looks, this takes the one with fewer colors, or every field would have a windmill.
fn plain_look(family: Family, edit rng: Rng) -> Look {
  claim family.looks.has(result)

  few = rng.sample(family.looks, 2)
  few.min_by(look => Set.of(look.picture[..]).size) else panic("a family has a look")
}
