test "halves are written exactly" {
  expect [0, 1, 2, 7, 22].map(halves => amount(halves)) == ["0", "½", "1", "3½", "11"]
}

test "takings are singular just for a half or for one" {
  halves = each(0..=112)
  is_singular = amount(halves) == "½" or amount(halves) == "1"
  expect ice_creams(halves) == if is_singular { "ice cream" } else { "ice creams" }
}
