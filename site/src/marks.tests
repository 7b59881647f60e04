test "two bounds combine, and a bound that contradicts the other replaces it" {
  one_to_three = noted(noted(Range {}, :at_least(1)), :at_most(3))
  expect one_to_three == Range { low: 1, high: 3 }
  expect noted(one_to_three, :at_least(3)) == Range.exactly(3)
  expect noted(one_to_three, :at_most(1)) == Range.exactly(1)
  expect noted(Range { high: 1 }, :at_least(2)) == Range { low: 2, high: 4 }
  expect noted(Range { low: 3 }, :at_most(2)) == Range { low: 0, high: 2 }
}

test "writing a note twice is the same as writing it once" (mark: Range, note: Note) {
  expect noted(noted(mark, note), note) == noted(mark, note)
}
