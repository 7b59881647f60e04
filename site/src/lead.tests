import ./hint { next_hint }
import ./level { Level, Number }
import ./row { Fact }
import ./samples { fillings_that_fit, marks_around, puzzle_of }
import ./scale { nothing_known }

fn is_lead_by_trial(puzzle: Puzzle, row: Row, marks: [Range]) -> Bool {
  fitting = fillings_that_fit(puzzle, row, marks)
  if fitting.is_empty() { return false }
  for patch, mark in marks {
    for end in [mark.low, mark.high] {
      if not fitting.any(crowd => crowd[patch] == end) { return true }
    }
  }

  false
}

test "a row is a lead just when it can be true, but not with one end of some mark" (
  number: Number,
  marks: [Range; 6],
) {
  puzzle = puzzle_of(:cove, number)
  for row in puzzle.rows {
    expect is_lead(puzzle, row, marks) == is_lead_by_trial(puzzle, row, marks)
  }
}

test "takings are a lead when only their half rules a number out" {
  puzzle = puzzle_of(:cove, 1)
  takings = puzzle.rows.first_where(row => row.fact == Fact.takings) else panic("no takings")
  var marks = nothing_known(6)
  marks[4] = Range.exactly(3)
  expect not is_lead(puzzle, takings, marks)
  marks[1] = Range { low: 1 }
  expect is_lead(puzzle, takings, marks)
}

// Follows hints to the end.
fn expect_hints_to_be_leads(puzzle: Puzzle, start: [Range]) {
  var marks: List<Range> = start
  while next_hint(puzzle, marks) is some(hint) {
    :step(step) = hint else panic("a true mark was called a mistake")
    expect is_lead(puzzle, hint.row() else panic("no row"), marks)
    marks[step.patch] = step.range
  }

  expect not puzzle.rows.any(row => is_lead(puzzle, row, marks))
}

test "from true marks, each hint outlines a lead, and a solved beach has none" (
  number: Number,
  margins: [(Count, Count); 6],
) {
  puzzle = puzzle_of(:cove, number)
  expect_hints_to_be_leads(puzzle, marks_around(puzzle.answer, margins))
}

test "each hint outlines a lead on the larger beaches too" {
  puzzle = puzzle_of(each(Level.dunes, Level.bay, Level.strand), 1)
  expect_hints_to_be_leads(puzzle, nothing_known(puzzle.answer.size))
}
