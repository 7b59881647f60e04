import ./beach { Count }
import ./lead { is_lead }
import ./level { Level, Number }
import ./mistake { Mistake }
import ./row { Fact }
import ./samples { fillings_that_fit, marks_around, puzzle_of }
import ./scale { all_known, nothing_known }

type CovePatch = Int where 0 <= it < 6

// The step that the rules ask for on a row, or none if it's no lead.
fn step_by_trial(puzzle: Puzzle, marks: [Range], row: Row, picked: Int) -> Step? {
  fitting = fillings_that_fit(puzzle, row, marks)
  steps = List
    .filled_by(marks.size, patch => {
      left = fitting.map(crowd => crowd[patch]).sorted()
      (low, high, mark) = (left[0], left[left.size - 1], marks[patch])
      range = if low > mark.low { Range { ..mark, low } } else { Range { ..mark, high } }
      Step { row, patch, range }
    })
    .filter(step => step.range != marks[step.patch])

  steps.min_by(step => (step.patch != picked, step.patch))
}

test "a row with a badge gives the step that trying every filling does, and others the usual hint" (
  number: Number,
  margins: [(Count, Count); 6],
  picked: CovePatch,
) {
  puzzle = puzzle_of(:cove, number)
  marks = marks_around(puzzle.answer, margins)
  usual = next_hint(puzzle, marks)
  for row in puzzle.rows {
    expected = step_by_trial(puzzle, marks, row, picked).map(step => Hint.step(step))
    expect (expected is not none) == is_lead(puzzle, row, marks)
    expect hint_for(puzzle, marks, row, picked, true)
      == if expected is none { usual } else { expected }
    expect hint_for(puzzle, marks, row, picked, false) == usual
  }
}

test "takings move an end that only their half rules out, and the lower end first" {
  puzzle = puzzle_of(:cove, 1)
  takings = puzzle.rows.first_where(row => row.fact == Fact.takings) else panic("no takings")
  var marks = nothing_known(6)
  marks[4] = Range.exactly(3)
  marks[1] = Range { low: 1, high: 3 }
  for range in [Range { low: 2, high: 3 }, Range.exactly(2)] {
    expect hint_for(puzzle, marks, takings, 1, true)
      == :step(Step { row: takings, patch: 1, range })
    marks[1] = range
  }
}

test "a wrong mark is pointed out from every row, though some are leads" {
  puzzle = puzzle_of(:cove, 1)
  var marks = nothing_known(6)
  marks[3] = Range.exactly(1)
  expect puzzle.rows.any(row => is_lead(puzzle, row, marks))
  for row in puzzle.rows {
    expect hint_for(puzzle, marks, row, 1, true) == :mistake(Mistake { patch: 3, row: none })
  }
}

test "asking about the last lead each time solves a puzzle on every beach" {
  puzzle = puzzle_of(each(Level.cove, Level.dunes, Level.bay, Level.strand), 1)
  var marks = nothing_known(puzzle.answer.size)
  while puzzle.rows.last_where(other => is_lead(puzzle, other, marks)) is some(row) {
    some(:step(step)) = hint_for(puzzle, marks, row, 0, true) else panic("there's no step")
    expect Hint.step(step).row() == row
    marks[step.patch] = step.range
  }

  expect marks == all_known(puzzle.answer)
    and hint_for(puzzle, marks, puzzle.rows[0], 0, true) is none
}
