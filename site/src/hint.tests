import ./level { Level, Number }
import ./samples { every_filling, marks_around, puzzle_of }
import ./scale { nothing_known }

fn leaves_just(bound: Scale, marks: [Range], step: Step) -> Bool {
  for count in marks[step.patch].low..=marks[step.patch].high {
    var trial: List<Range> = marks
    trial[step.patch] = Range.exactly(count)
    if step.range.has(count) != (bound.slack(trial) >= 0) { return false }
  }

  true
}

test "hints alone solve a puzzle on every beach" {
  puzzle = puzzle_of(each(Level.cove, Level.dunes, Level.bay, Level.strand), 1)
  var marks = nothing_known(puzzle.answer.size)
  while next_hint(puzzle, marks) is some(hint) {
    :step(step) = hint else panic("a hint led to a mistake")

    // One bound of the row that the hint names rules out just the numbers that go.
    expect step.row.bounds().any(bound => leaves_just(bound, marks, step))
    marks[step.patch] = step.range
  }

  expect marks == all_known(puzzle.answer)
}

test "a mistake is pointed out before anything is built on it" {
  var marks = nothing_known(6)
  marks[3] = Range { high: 3 }
  expect next_hint(puzzle_of(:cove, 1), marks) == :mistake(Mistake { patch: 3, row: none })
}

// This tries every way to fill in the marks against the rule for a turn, and uses no scale.
test "from a player's own marks, each hint follows from its one turn, and they lead to the answer" (
  number: Number,
  margins: [(Count, Count); 6],
) {
  puzzle = puzzle_of(:cove, number)
  var marks = marks_around(puzzle.answer, margins)
  while next_hint(puzzle, marks) is some(hint) {
    :step(step) = hint else panic("a true mark was called a mistake")
    turn = puzzle.log[step.row.turn]
    for crowd in every_filling(marks) {
      expect step.range.has(crowd[step.patch]) or not turn.is_explained(puzzle.beach, crowd)
    }

    marks[step.patch] = step.range
  }

  expect marks == all_known(puzzle.answer)
}
