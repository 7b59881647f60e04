test "halves are written exactly" {
  expect [0, 1, 2, 7, 22].map(halves => amount(halves)) == ["0", "½", "1", "3½", "11"]
}
