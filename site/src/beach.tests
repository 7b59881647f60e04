// The patches are (1, 0), (2, 0), (3, 0) and (3, 1).
const corner = Beach.from_plan("a... bcd.")

test "a plan gives the patches in reading order, and the stops in the order of their letters" {
  beach = Beach.from_plan("c.. ba.")
  expect (beach.width, beach.height) == (3, 2)
  expect beach.patches.map(p => (p.x, p.y)) == [(1, 0), (2, 0), (2, 1)]
  expect beach.stops.map(p => (p.x, p.y)) == [(1, 1), (0, 1), (0, 0)]
}

test "a patch that's as far from both carts is split" {
  expect corner.shares(0, 2) == [1, 0, 0, 0]
  expect corner.sales([3, 1, 2, 4], 0, 2) == 3
  expect corner.sales([3, 1, 2, 4], 2, 0) == 17
}

test "distance is measured in a straight line" {
  // Walking along the grid, both carts would be four squares away.
  expect share(Point { x: 0, y: 0 }, Point { x: 2, y: 2 }, Point { x: 4, y: 0 }) == 2
}

test "carts at the same stop split the whole beach" { expect corner.sales([3, 1, 2, 3], 1, 1) == 9 }
