// The subjects that the collective has drawn.
import ../rules/picture { Side }
import ../rules/tile { Terrain }
import ./ground { Cover, Ground }
import ./sprite { Sprite }
import ./sprites

pub data Design {
  name: Text,
  terrain: Terrain,
  ground: Ground,
  sprite: Sprite? = none,
  roads: List<Side> = [],
  rivers: List<Side> = [],
}

// Which corners a cover reaches.
table Shape | corners: [Bool; 4] {
  bare      | [false, false, false, false]
  corner    | [true, false, false, false]
  edge      | [true, true, false, false]
  saddle    | [true, false, false, true]
  notch     | [true, true, true, false]
  whole     | [true, true, true, true]
}

fn ground(cover: Cover, shape: Shape) -> Ground { Ground { cover, corners: shape.corners } }

fn design(
  name: Str,
  terrain: Terrain,
  on: Ground,
  sprite: Sprite? = none,
  roads: [Side] = [],
  rivers: [Side] = [],
) -> Design {
  Design { name, terrain, ground: on, sprite, roads, rivers }
}

const grass = ground(:land, :whole)
const water = ground(:land, :bare)

// A tile's id comes from its design's place here, and scenes are saved by id. So add at the end.
pub const designs: List<Design> = [
  design("Grass", :meadow, grass),
  design("Flowers", :meadow, grass, sprite: sprites.flowers),
  design("Boulders", :meadow, grass, sprite: sprites.boulders),
  design("Bush", :meadow, grass, sprite: sprites.bush),
  design("Lily pond", :meadow, grass, sprite: sprites.pond),
  design("Old stones", :meadow, grass, sprite: sprites.standing_stones),
  design("Open water", :sea, water),
  design("Reef", :sea, water, sprite: sprites.reef),
  design("Sandbar", :sea, water, sprite: sprites.sandbar),
  design("Rowboat", :sea, water, sprite: sprites.rowboat),
  design("Sailboat", :sea, water, sprite: sprites.sailboat),
  design("Buoy", :sea, water, sprite: sprites.buoy),
  design("Deep corner", :sea, ground(:depths, :corner)),
  design("Drop-off", :sea, ground(:depths, :edge)),
  design("Shoal", :sea, ground(:depths, :notch)),
  design("Deep water", :sea, ground(:depths, :whole)),
  design("Whale", :sea, ground(:depths, :whole), sprite: sprites.whale),
  design("Headland", :coast, ground(:land, :corner)),
  design("Beach", :coast, ground(:land, :edge)),
  design("Sand spit", :coast, ground(:land, :saddle)),
  design("Cove", :coast, ground(:land, :notch)),
  design("Pier", :coast, ground(:land, :edge), sprite: sprites.pier, roads: [:north]),
  design("River mouth", :coast, ground(:land, :edge), rivers: [:north]),
  design("Wood corner", :forest, ground(:woods, :corner)),
  design("Tree line", :forest, ground(:woods, :edge)),
  design("Wood gap", :forest, ground(:woods, :saddle)),
  design("Glade", :forest, ground(:woods, :notch)),
  design("Deep woods", :forest, ground(:woods, :whole)),
  design("Wood trail", :forest, ground(:woods, :edge), roads: [:south]),
  design("Oak", :forest, grass, sprite: sprites.oak),
  design("Pine", :forest, grass, sprite: sprites.pine),
  design("Fallen log", :forest, grass, sprite: sprites.log),
  design("Toadstools", :forest, grass, sprite: sprites.mushrooms),
  design("Spur", :crag, ground(:rock, :corner)),
  design("Cliff", :crag, ground(:rock, :edge)),
  design("Gully", :crag, ground(:rock, :notch)),
  design("Plateau", :crag, ground(:rock, :whole)),
  design("Peak", :crag, ground(:rock, :whole), sprite: sprites.peak),
  design("Mine", :crag, ground(:rock, :edge), sprite: sprites.cave, roads: [:south]),
  design("Field corner", :farm, ground(:crops, :corner)),
  design("Field edge", :farm, ground(:crops, :edge)),
  design("Field nook", :farm, ground(:crops, :notch)),
  design("Field", :farm, ground(:crops, :whole)),
  design("Scarecrow", :farm, ground(:crops, :whole), sprite: sprites.scarecrow),
  design("Sheep", :farm, grass, sprite: sprites.sheep),
  design("Barn", :farm, grass, sprite: sprites.barn),
  design("Windmill", :farm, grass, sprite: sprites.windmill),
  design("Road end", :road, grass, roads: [:south]),
  design("Lane", :road, grass, roads: [:east, :west]),
  design("Road bend", :road, grass, roads: [:east, :south]),
  design("Junction", :road, grass, roads: [:east, :south, :west]),
  design("Crossroads", :road, grass, roads: Side.all),
  design("Bridge", :road, grass, sprite: sprites.bridge, roads: [:east, :west], rivers: [
    :north, :south,
  ]),
  design("Source", :river, grass, rivers: [:south]),
  design("Stream", :river, grass, rivers: [:north, :south]),
  design("River bend", :river, grass, rivers: [:north, :east]),
  design("River fork", :river, grass, rivers: [:north, :east, :west]),
  design("Waterfall", :river, ground(:rock, :edge), rivers: [:south]),
  design("Cottage", :village, grass, sprite: sprites.cottage),
  design("Inn", :village, grass, sprite: sprites.cottage, roads: [:south]),
  design("Watchtower", :village, grass, sprite: sprites.tower, roads: [:south]),
  design("Lighthouse", :village, grass, sprite: sprites.lighthouse),
  design("Well", :village, grass, sprite: sprites.well),
  design("Camp", :village, grass, sprite: sprites.tent),
  design("Fountain", :village, grass, sprite: sprites.fountain, roads: Side.all),
]
