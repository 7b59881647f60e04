// Where things go in the drawing of a beach.
import ./beach { Beach, Point }

// The side of a square, in the drawing's units.
pub const square = 100

pub fn middle(point: Point) -> (Int, Int) {
  (Int(point.x) * square + square / 2, Int(point.y) * square + square / 2)
}

// An SVG path through the middle of each stop.
pub fn boardwalk_path(beach: Beach) -> Text {
  "M" + beach.stops.map(stop => "{middle(stop).0} {middle(stop).1}").join("L")
}

// An SVG path along the places that are as far from one cart as from the other, which runs well
// past the beach's edges. Carts at the same stop have no such line.
pub fn divide_path(a: Point, b: Point) -> Text? {
  if a == b { return none }
  ((ax, ay), (bx, by)) = (middle(a), middle(b))
  (x, y) = ((ax + bx) / 2, (ay + by) / 2)
  (dx, dy) = ((by - ay) * 8, (ax - bx) * 8)
  "M{x - dx} {y - dy}L{x + dx} {y + dy}"
}

// An outline is drawn this far inside its squares, so that two that touch can both be seen.
const inset = 4

// An SVG path around these squares, with a line for each side that has no neighbor among them.
pub fn outline_path(points: [Point]) -> Text {
  squares = points.map(point => middle(point))
  var path = ""
  for (x, y) in squares {
    for (out_x, out_y) in [(0, -1), (1, 0), (0, 1), (-1, 0)] {
      if squares.has((x + out_x * square, y + out_y * square)) { continue }
      path.add("M{side_end(squares, (x, y), (out_x, out_y), 1)}")
      path.add("L{side_end(squares, (x, y), (out_x, out_y), -1)}")
    }
  }

  path
}

// One end of the side that faces `out`. It stops short at an outer corner, and runs on at an inner
// one.
fn side_end(squares: [(Int, Int)], center: (Int, Int), out: (Int, Int), way: Int) -> Text {
  ((x, y), (out_x, out_y)) = (center, out)
  (along_x, along_y) = (out_y * way, -out_x * way)
  beside = (x + along_x * square, y + along_y * square)
  diagonal = (beside.0 + out_x * square, beside.1 + out_y * square)
  overrun = if not squares.has(beside) { -inset } else if squares.has(diagonal) { inset } else { 0 }
  (length, depth) = (square / 2 + overrun, square / 2 - inset)
  "{x + out_x * depth + along_x * length} {y + out_y * depth + along_y * length}"
}
