import ./level { Level, PuzzleId }
import ./scale { nothing_known }
import ./setter { set_puzzle }

fn first_puzzle(level: Level) -> Puzzle {
  set_puzzle(PuzzleId { level, number: 1 }) else panic("no puzzle was set")
}

test "hints alone solve a puzzle on every beach" {
  puzzle = first_puzzle(each(Level.cove, Level.dunes, Level.bay, Level.strand))
  var marks = nothing_known(puzzle.answer.size)
  while next_hint(puzzle, marks) is some(hint) {
    :step(step) = hint else panic("a hint led to a mistake")

    // The clue that the hint names is enough to rule out each number that goes.
    for count in marks[step.patch].low..=marks[step.patch].high {
      var trial = copy marks
      trial[step.patch] = Range.exactly(count)
      expect step.range.has(count) == (puzzle.clues[step.clue].scale.slack(trial) >= 0)
    }

    marks[step.patch] = step.range
  }

  expect marks == all_known(puzzle.answer)
}

test "a mistake is pointed out before anything is built on it" {
  var marks = nothing_known(6)
  marks[3] = Range { high: 3 }
  expect next_hint(first_puzzle(:cove), marks) == :mistake(3)
}
