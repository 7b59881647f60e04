// Where things go in the drawing of a beach.
import ./beach { Beach, Point }

// The side of a square, in the drawing's units.
pub const square = 100

pub fn middle(point: Point) -> (Int, Int) {
  (Int(point.x) * square + square / 2, Int(point.y) * square + square / 2)
}

// An SVG path through the middle of each stop.
pub fn boardwalk_path(beach: Beach) -> Text {
  "M" + beach.stops.map(stop => "{middle(stop).0} {middle(stop).1}").join("L")
}

// An SVG path along the places that are as far from one cart as from the other, which runs well
// past the beach's edges. Carts at the same stop have no such line.
pub fn divide_path(a: Point, b: Point) -> Text? {
  if a == b { return none }
  ((ax, ay), (bx, by)) = (middle(a), middle(b))
  (x, y) = ((ax + bx) / 2, (ay + by) / 2)
  (dx, dy) = ((by - ay) * 8, (ax - bx) * 8)
  "M{x - dx} {y - dy}L{x + dx} {y + dy}"
}
