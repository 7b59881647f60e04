import test_tabs { css, role }
import ./helpers { open_puzzle }

with test_tabs

test "the first cove is drawn, with the carts where the first turn left them" {
  tab = open_puzzle()
  expect tab.texts(css(".letter")) == ["A", "B", "C", "D", "E", "F"]
  expect tab.count(css(".stop")) == 9
  expect tab.is_visible(role(:img, "Rosa at stop 2"))
    and tab.is_visible(role(:img, "Milo at stop 4"))
}

test "the address picks the beach" {
  expect open_puzzle("/?beach=dunes&number=2").count(css(".patch")) == 9
}
