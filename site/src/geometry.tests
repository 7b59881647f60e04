test "the boardwalk joins the middles of its stops" {
  expect boardwalk_path(Beach.from_plan("a. bc")) == "M50 50L50 150L150 150"
}

test "the divide crosses halfway between the carts, at a right angle" {
  expect divide_path(Point { x: 0, y: 0 }, Point { x: 2, y: 0 }) == "M150 1650L150 -1550"
  expect divide_path(Point { x: 0, y: 0 }, Point { x: 1, y: 1 }) == "M-700 900L900 -700"
  expect divide_path(Point { x: 1, y: 1 }, Point { x: 1, y: 1 }) is none
}
