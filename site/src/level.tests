test "the numbers go round at both ends" {
  expect PuzzleId { level: :bay, number: 1 }.step(-1) == PuzzleId { level: :bay, number: 999 }
  expect PuzzleId { level: :bay, number: 999 }.step(1) == PuzzleId { level: :bay, number: 1 }
}
