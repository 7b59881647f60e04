// Finds a wrong mark, and the row of the log that shows it to be wrong.
import ./beach { Count }
import ./puzzle { Puzzle }
import ./reading { is_row_true, row_verdict }
import ./row { Row }
import ./scale { Range, is_within }

part proofs/mistake

// The patch's mark is wrong. `row` has a ✗, and is none if no row does.
pub data Mistake { patch: Int, row: Row? }

pub fn find_mistake(puzzle: Puzzle, marks: [Range]) -> Mistake? {
  require marks.size == puzzle.answer.size
  claim (result is none) == is_within(puzzle.answer, marks)
  claim if result is some(mistake) {
    mistake.is_fair(puzzle, marks) and mistake.is_first(puzzle, marks)
  }

  is_wrong = List.filled_by(marks.size, i => not marks[i].has(puzzle.answer[i]))
  first = try is_wrong.find(true)
  for position, row in puzzle.rows {
    // The loop never gets past a ✗, since each one weighs a wrong mark.
    invariant every earlier in 0..position { not is_crossed(puzzle, puzzle.rows[earlier], marks) }

    if row_verdict(puzzle, row, marks) != :clashes { continue }
    proof a_cross_weighs_a_wrong_mark(puzzle, row, marks)
    for patch, weight in row.scale.weights {
      if weight != 0 and is_wrong[patch] { return Mistake { patch, row } }
    }
  }

  Mistake { patch: first, row: none }
}

// Whether the mark is really wrong, and any row that's outlined can't be true and weighs its patch.
pub spec fn Mistake.is_fair(self, puzzle: Puzzle, marks: [Range]) -> Bool {
  if not (0 <= @patch < marks.size == puzzle.answer.size) { return false }
  if marks[@patch].has(puzzle.answer[@patch]) { return false }
  row = @row else return true
  puzzle.rows.has(row)
    and is_crossed(puzzle, row, marks)
    and @patch < row.scale.weights.size
    and row.scale.weights[@patch] != 0
}

// Whether it has the top ✗ of the earliest turn that has one, and the first wrong patch in that
// row's areas. Without a row, no row has a ✗, and it's the first wrong patch of all.
pub spec fn Mistake.is_first(self, puzzle: Puzzle, marks: [Range]) -> Bool {
  if not @is_fair(puzzle, marks) { return false }
  row = @row
    else return (every other in puzzle.rows { not is_crossed(puzzle, other, marks) })
      and every i in 0..@patch { marks[i].has(puzzle.answer[i]) }

  is_top = every other in puzzle.rows {
    if is_crossed(puzzle, other, marks) {
      other.turn >= row.turn and other.position >= row.position
    }
  }

  is_top and every i in 0..@patch { row.scale.weights[i] == 0 or marks[i].has(puzzle.answer[i]) }
}

// Whether the row is false however the marks are filled in.
spec fn is_crossed(puzzle: Puzzle, row: Row, marks: [Range]) -> Bool {
  every crowd: List<Count> {
    if is_within(crowd, marks) { not is_row_true(puzzle, row, crowd) }
  }
}
