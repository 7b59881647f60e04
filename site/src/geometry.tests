test "the boardwalk joins the middles of its stops" {
  expect boardwalk_path(Beach.from_plan("a. bc")) == "M50 50L50 150L150 150"
}

test "the divide crosses halfway between the carts, at a right angle" {
  expect divide_path(Point { x: 0, y: 0 }, Point { x: 2, y: 0 }) == "M150 1650L150 -1550"
  expect divide_path(Point { x: 0, y: 0 }, Point { x: 1, y: 1 }) == "M-700 900L900 -700"
  expect divide_path(Point { x: 1, y: 1 }, Point { x: 1, y: 1 }) is none
}

test "one square is outlined on all four sides" {
  expect outline_path([Point { x: 1, y: 0 }])
    == "M104 4L196 4M196 4L196 96M196 96L104 96M104 96L104 4"
}

test "an outline leaves out shared sides, and meets itself at an inner corner" {
  path = outline_path([Point { x: 0, y: 0 }, Point { x: 0, y: 1 }, Point { x: 1, y: 1 }])
  expect path.split('M').list().size == 9
  expect path.contains("M96 4L96 104") and path.contains("M96 104L196 104")
}
