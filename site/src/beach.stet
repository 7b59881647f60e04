// The ground rules: where things are, and who buys from whom.
//
// Sales are counted in halves everywhere, so that a split patch needs no fractions.

pub const most_in_patch = 4

pub type Count = Int where 0 <= it <= most_in_patch

// The middle of a square of the beach, counted from the top left.
pub data Point { x: u8, y: u8 }

// The sunbathers lie in the patches, and the carts stand at the stops, which are listed in their
// order along the boardwalk. A crowd is a list with a Count for each patch.
pub data Beach { width: Int, height: Int, patches: List<Point>, stops: List<Point> }

// In a plan, a dot is a patch of sand, and the letters from "a" trace the boardwalk.
pub fn Beach.from_plan(plan: Str) -> Beach {
  lines = plan.words().list()
  var patches = List<Point>(), planks = List<(u8, Point)>()
  for y, line in lines {
    for x, square in line.bytes {
      point = Point { x: u8(x), y: u8(y) }
      if square == '.' { patches.push(point) } else { planks.push((square, point)) }
    }
  }

  stops = planks.sorted_by(plank => plank.0).map(plank => plank.1)
  Beach { width: lines[0].size, height: lines.size, patches, stops }
}

pub fn Beach.has_stop(self, stop: Int) -> Bool { 0 <= stop < @stops.size }

fn squared_distance(a: Point, b: Point) -> Int {
  across = Int(a.x) - b.x
  down = Int(a.y) - b.y
  across * across + down * down
}

// How many halves of each sunbather in the patch go to the cart at `own`.
pub fn share(patch: Point, own: Point, rival: Point) -> Int {
  to_own = squared_distance(patch, own)
  to_rival = squared_distance(patch, rival)
  if to_own < to_rival { 2 } else if to_own == to_rival { 1 } else { 0 }
}

pub fn Beach.shares(self, own: Int, rival: Int) -> List<Int> {
  require @has_stop(own), @has_stop(rival)

  @patches.map(patch => share(patch, @stops[own], @stops[rival]))
}

// What a cart sells at the stop `own`, in halves, while the other one is at `rival`.
pub fn Beach.sales(self, crowd: [Count], own: Int, rival: Int) -> Int {
  require crowd.size == @patches.size, @has_stop(own), @has_stop(rival)
  claim result == sold(self, crowd, own, rival, crowd.size)

  var total = 0
  for i, patch in @patches { total += share(patch, @stops[own], @stops[rival]) * crowd[i] }

  total
}

// The sales to the first `count` patches.
pub spec fn sold(beach: Beach, crowd: [Count], own: Int, rival: Int, count: Int) -> Int {
  require 0 <= count <= crowd.size == beach.patches.size, beach.has_stop(own), beach.has_stop(rival)
  claim 0 <= result <= 8 * count

  if count == 0 { return 0 }
  last = count - 1
  halves = share(beach.patches[last], beach.stops[own], beach.stops[rival]) * crowd[last]
  sold(beach, crowd, own, rival, last) + halves
}

// Between them, the carts sell exactly one ice cream to each sunbather.
pub proof fn everyone_buys_once(beach: Beach, crowd: [Count], a: Int, b: Int, count: Int) {
  require 0 <= count <= crowd.size == beach.patches.size, beach.has_stop(a), beach.has_stop(b)
  claim sold(beach, crowd, a, b, count) + sold(beach, crowd, b, a, count)
    == 2 * crowd[..count].sum()
}

// A patch buys only from the nearer cart, as the crow flies, and splits evenly if neither is
// nearer.
pub proof fn nearer_cart_sells(patch: Point, own: Point, rival: Point) {
  spec near = (patch.x - own.x) * (patch.x - own.x) + (patch.y - own.y) * (patch.y - own.y)
  spec far = (patch.x - rival.x) * (patch.x - rival.x) + (patch.y - rival.y) * (patch.y - rival.y)
  claim if near < far {
    share(patch, own, rival) == 2 and share(patch, rival, own) == 0
  }

  claim if near == far { share(patch, own, rival) == 1 }
}
