import ./beach { Count }
import ./clue { Fact }
import ./lead { is_lead }
import ./level { Level, Number }
import ./mistake { Mistake }
import ./samples { fillings_that_fit, marks_around, puzzle_of }
import ./scale { all_known, nothing_known }

type CovePatch = Int where 0 <= it < 6

// The step that the rules ask for on a row, or none if it's no lead.
fn step_by_trial(puzzle: Puzzle, marks: [Range], clue: Int, picked: Int) -> Step? {
  fitting = fillings_that_fit(puzzle, puzzle.clues[clue], marks)
  steps = List
    .filled_by(marks.size, patch => {
      left = fitting.map(crowd => crowd[patch]).sorted()
      (low, high, mark) = (left[0], left[left.size - 1], marks[patch])
      range = if low > mark.low { Range { ..mark, low } } else { Range { ..mark, high } }
      Step { clue, patch, range }
    })
    .filter(step => step.range != marks[step.patch])

  steps.min_by(step => (step.patch != picked, step.patch))
}

test "a row with a badge gives the step that trying every filling does, and others the usual hint" (
  number: Number,
  margins: [(Count, Count); 6],
  picked: CovePatch,
) {
  puzzle = puzzle_of(:cove, number)
  marks = marks_around(puzzle.answer, margins)
  usual = next_hint(puzzle, marks)
  for clue in 0..puzzle.clues.size {
    expected = step_by_trial(puzzle, marks, clue, picked).map(step => Hint.step(step))
    expect (expected is not none) == is_lead(puzzle, puzzle.clues[clue], marks)
    expect hint_for(puzzle, marks, clue, picked, true)
      == if expected is none { usual } else { expected }
    expect hint_for(puzzle, marks, clue, picked, false) == usual
  }
}

test "takings move an end that only their half rules out, and the lower end first" {
  puzzle = puzzle_of(:cove, 1)
  takings = puzzle.clues.find_where(clue => clue.fact == Fact.takings) else panic("no takings")
  var marks = nothing_known(6)
  marks[4] = Range.exactly(3)
  marks[1] = Range { low: 1, high: 3 }
  for range in [Range { low: 2, high: 3 }, Range.exactly(2)] {
    expect hint_for(puzzle, marks, takings, 1, true)
      == :step(Step { clue: takings, patch: 1, range })
    marks[1] = range
  }
}

test "a wrong mark is pointed out from every row, though some are leads" {
  puzzle = puzzle_of(:cove, 1)
  var marks = nothing_known(6)
  marks[3] = Range.exactly(1)
  expect puzzle.clues.any(row => is_lead(puzzle, row, marks))
  for clue in 0..puzzle.clues.size {
    expect hint_for(puzzle, marks, clue, 1, true) == :mistake(Mistake { patch: 3, row: none })
  }
}

test "asking about the last lead each time solves a puzzle on every beach" {
  puzzle = puzzle_of(each(Level.cove, Level.dunes, Level.bay, Level.strand), 1)
  var marks = nothing_known(puzzle.answer.size)
  while puzzle.clues.find_last_where(row => is_lead(puzzle, row, marks)) is some(clue) {
    some(:step(step)) = hint_for(puzzle, marks, clue, 0, true) else panic("there's no step")
    expect Hint.step(step).row() == clue
    marks[step.patch] = step.range
  }

  expect marks == all_known(puzzle.answer) and hint_for(puzzle, marks, 0, 0, true) is none
}
