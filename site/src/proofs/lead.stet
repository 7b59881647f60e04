part of lead

import ../row { row_says_its_fact }
import ../scale { weigh_the_same }

// A row that can be true rules nothing out if it has a ✓, or for a patch that it doesn't weigh, or
// that has just one number left.
proof fn leaves_alone(puzzle: Puzzle, row: Row, marks: [Range], patch: Int, count: Count) {
  require marks.size == puzzle.answer.size, puzzle.rows.has(row)
  require 0 <= patch < marks.size, marks[patch].has(count)
  require row_verdict(puzzle, row, marks) != :clashes
  require row_verdict(puzzle, row, marks) == :fits
    or row.scale.weights[patch] == 0
    or marks[patch].doubt() == 0
  claim not rules_out(puzzle, row, marks, patch, count)

  prove every crowd: List<Count> {
    if is_within(crowd, marks) and is_row_true(puzzle, row, crowd) {
      not rules_out(puzzle, row, marks, patch, count)
    }
  } by {
    spec other: List<Count> =
      range_list(0, crowd.size).map(i => if i == patch { count } else { crowd[i] })
    prove is_within(other, marks) and other[patch] == count
    if row_verdict(puzzle, row, marks) != :fits {
      row_says_its_fact(row, puzzle.beach, puzzle.log, crowd)

      // The row is true of both crowds, since they weigh the same.
      row_says_its_fact(row, puzzle.beach, puzzle.log, other)
      weigh_the_same(row.scale.weights, crowd, other, crowd.size)
    }
  }
}
