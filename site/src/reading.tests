import ./level { Number }
import ./samples { every_filling, fillings_that_fit, puzzle_of }

// This says that A + ½C outweighs B.
const sample = Scale { weights: [2, -2, 1, 0], least: 1 }

fn verdict_for(a: Range, b: Range, c: Range) -> Verdict {
  verdict([Row { position: 0, turn: 0, fact: :declined(0), scale: sample }], [a, b, c, Range {}])
}

test "a scale's patches are sorted into two areas" {
  expect area(sample, :orange) == [Term { patch: 0, halves: 2 }, Term { patch: 2, halves: 1 }]
  expect area(sample, :blue) == [Term { patch: 1, halves: 2 }]
}

test "an area's span follows the marks" {
  marks = [Range { low: 1, high: 2 }, Range {}, Range { low: 3 }, Range {}]
  expect span(sample, :orange, marks) == (5, 8)
}

test "a row is open until the marks settle it, and a tie isn't outweighing" {
  expect verdict_for(Range { low: 2 }, Range { high: 2 }, Range {}) == :open
  expect verdict_for(Range { low: 2 }, Range { high: 2 }, Range { low: 1 }) == :fits
  expect verdict_for(Range { high: 1 }, Range { low: 3 }, Range {}) == :clashes
}

fn verdict_by_count(fitting: Int, all: Int) -> Verdict {
  if fitting == 0 { :clashes } else if fitting == all { :fits } else { :open }
}

// This tries every way to fill in the marks against the sellers' sales, and uses no scale.
fn expect_right_verdicts(puzzle: Puzzle, marks: [Range]) {
  crowds = every_filling(marks)
  for index, found in turn_verdicts(puzzle, marks) {
    fitting = crowds.count(crowd => puzzle.log[index].is_explained(puzzle.beach, crowd))
    expect found == verdict_by_count(fitting, crowds.size)
  }

  for row in puzzle.rows {
    fitting = fillings_that_fit(puzzle, row, marks).size
    expect row_verdict(puzzle, row, marks) == verdict_by_count(fitting, crowds.size)
  }
}

test "a turn or a row is ticked just when every filling fits it, and crossed just when none does" (
  number: Number,
  marks: [Range; 6],
) {
  expect_right_verdicts(puzzle_of(:cove, number), marks)
}

// The test above found this, when each comparison was only judged by itself.
test "a turn is crossed when no filling fits all of its comparisons at once" {
  var marks = List.filled(6, Range.exactly(0))
  marks[1] = Range { high: 1 }
  expect_right_verdicts(puzzle_of(:cove, 499), marks)
}
