fn ends(ranges: [Range]) -> List<(Int, Int)> {
  ranges.map(range => (Int(range.low), Int(range.high)))
}

test "a patch that outweighs another isn't empty, and the other isn't full" {
  expect ends(deduce([Scale { weights: [1, -1, 0], least: 1 }], nothing_known(3)))
    == [(1, 4), (0, 3), (0, 4)]
}

test "half a patch can only outweigh a whole one that's nearly empty" {
  expect ends(deduce([Scale { weights: [1, -2], least: 1 }], nothing_known(2))) == [(1, 4), (0, 1)]
}

test "one comparison feeds another, until a chain of them fixes the crowd" {
  scales = [
    Scale { weights: [1, -2, 0], least: 1 },
    Scale { weights: [0, 1, -1], least: 1 },
    Scale { weights: [-1, 0, 0], least: -3 },
  ]
  expect deduce(scales, nothing_known(3)) == all_known([3, 1, 0])
}

test "a scale that can't be satisfied has no slack, and rules out nothing" {
  scale = Scale { weights: [1, -1], least: 1 }
  ranges = [Range { high: 2 }, Range { low: 2 }]
  expect scale.slack(ranges) == -1
  expect deduce([scale], ranges) == ranges
}

type Least = Int where -12 <= it <= 12

test "one scale leaves just the numbers that some crowd could have" (
  weights: [Weight; 3],
  least: Least,
) {
  var crowds = List<[Int; 3]>()
  for code in 0..125 {
    crowd = [code % 5, code / 5 % 5, code / 25]
    if weights[0] * crowd[0] + weights[1] * crowd[1] + weights[2] * crowd[2] >= least {
      crowds.push(crowd)
    }
  }

  if crowds.is_empty() { return }
  for i, range in deduce([Scale { weights, least }], nothing_known(3)) {
    seen = crowds.map(crowd => crowd[i])
    expect seen.min() == Int(range.low) and seen.max() == Int(range.high)
  }
}
