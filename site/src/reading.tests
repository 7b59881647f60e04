// This says that A + ½C outweighs B.
const sample = Scale { weights: [2, -2, 1, 0], least: 1 }

fn verdict_for(a: Range, b: Range, c: Range) -> Verdict {
  verdict([Clue { turn: 0, fact: :declined(0), scale: sample }], [a, b, c, Range {}])
}

test "a scale's patches are sorted into two areas" {
  expect area(sample, :orange) == [Term { patch: 0, halves: 2 }, Term { patch: 2, halves: 1 }]
  expect area(sample, :blue) == [Term { patch: 1, halves: 2 }]
}

test "an area's span follows the marks" {
  marks = [Range { low: 1, high: 2 }, Range {}, Range { low: 3 }, Range {}]
  expect span(area(sample, :orange), marks) == (5, 8)
}

test "a clue is open until the marks settle it, and a tie isn't outweighing" {
  expect verdict_for(Range { low: 2 }, Range { high: 2 }, Range {}) == :open
  expect verdict_for(Range { low: 2 }, Range { high: 2 }, Range { low: 1 }) == :fits
  expect verdict_for(Range { high: 1 }, Range { low: 3 }, Range {}) == :clashes
}
