import ./scale { nothing_known }

test "two scales that can each hold may not both hold" {
  (more, fewer) = (Scale { weights: [1, -1], least: 1 }, Scale { weights: [-1, 1], least: 0 })
  expect can_all_hold([more], nothing_known(2)) and can_all_hold([fewer], nothing_known(2))
  expect not can_all_hold([more, fewer], nothing_known(2))
}

// A search that forgot its dead ends would try billions of fillings here.
test "whole patches can't make up takings that end in a half, and that's found quickly" {
  halves = each(55, 56)
  takings = [
    Scale { weights: List.filled(14, 2), least: halves },
    Scale { weights: List.filled(14, -2), least: -halves },
  ]
  expect can_all_hold(takings, nothing_known(14)) == (halves == 56)
}
