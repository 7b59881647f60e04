// Finds a wrong mark, and the row of the log that shows it to be wrong.
import ./beach { Count }
import ./clue { Clue, row_says_its_fact }
import ./puzzle { Puzzle }
import ./reading { is_row_true, row_verdict }
import ./scale { Range, is_within, weigh_the_same }

// The patch's mark is wrong. `row` is the position of a clue whose row has a ✗, if there is one.
pub data Mistake { patch: Int, row: Int? }

pub fn find_mistake(puzzle: Puzzle, marks: [Range]) -> Mistake? {
  require marks.size == puzzle.answer.size
  claim (result is none) == is_within(puzzle.answer, marks)
  claim if result is some(mistake) {
    mistake.is_fair(puzzle, marks) and mistake.is_first(puzzle, marks)
  }

  is_wrong = List.filled_by(marks.size, i => not marks[i].has(puzzle.answer[i]))
  first = try is_wrong.find(true)
  for row, clue in puzzle.clues {
    // The loop never gets past a ✗, since each one weighs a wrong mark.
    invariant every earlier in 0..row { not is_crossed(puzzle, puzzle.clues[earlier], marks) }

    if row_verdict(puzzle, clue, marks) != :clashes { continue }
    proof a_cross_weighs_a_wrong_mark(puzzle, row, marks)
    for patch, weight in clue.scale.weights {
      if weight != 0 and is_wrong[patch] { return Mistake { patch, row } }
    }
  }

  Mistake { patch: first, row: none }
}

// Whether the mark is really wrong, and any row that's outlined can't be true and weighs its patch.
pub spec fn Mistake.is_fair(self, puzzle: Puzzle, marks: [Range]) -> Bool {
  if not (0 <= @patch < marks.size == puzzle.answer.size) { return false }
  if marks[@patch].has(puzzle.answer[@patch]) { return false }
  row = @row else return true
  0 <= row < puzzle.clues.size
    and is_crossed(puzzle, puzzle.clues[row], marks)
    and @patch < puzzle.clues[row].scale.weights.size
    and puzzle.clues[row].scale.weights[@patch] != 0
}

// Whether it has the top ✗ of the earliest turn that has one, and the first wrong patch in that
// row's areas. Without a row, no row has a ✗, and it's the first wrong patch of all.
pub spec fn Mistake.is_first(self, puzzle: Puzzle, marks: [Range]) -> Bool {
  if not @is_fair(puzzle, marks) { return false }
  row = @row
    else return (every clue in puzzle.clues { not is_crossed(puzzle, clue, marks) })
      and every i in 0..@patch { marks[i].has(puzzle.answer[i]) }

  shown = puzzle.clues[row]
  is_top = every at, clue in puzzle.clues {
    if is_crossed(puzzle, clue, marks) { clue.turn >= shown.turn and at >= row }
  }

  is_top and every i in 0..@patch {
    shown.scale.weights[i] == 0 or marks[i].has(puzzle.answer[i])
  }
}

// Whether the row is false however the marks are filled in.
spec fn is_crossed(puzzle: Puzzle, row: Clue, marks: [Range]) -> Bool {
  every crowd: List<Count> {
    if is_within(crowd, marks) { not is_row_true(puzzle, row, crowd) }
  }
}

// If every mark in the areas were true, the answer's numbers there would make the row true.
proof fn a_cross_weighs_a_wrong_mark(puzzle: Puzzle, row: Int, marks: [Range]) {
  require 0 <= row < puzzle.clues.size, marks.size == puzzle.answer.size
  require is_crossed(puzzle, puzzle.clues[row], marks)

  spec (clue, answer) = (puzzle.clues[row], puzzle.answer)
  claim clue.scale.weights.size == marks.size
    and any i in 0..marks.size { clue.scale.weights[i] != 0 and not marks[i].has(answer[i]) }

  spec crowd: List<Count> = range_list(0, marks.size)
    .map(i => if marks[i].has(answer[i]) { answer[i] } else { marks[i].low })
  row_says_its_fact(clue, puzzle.beach, puzzle.log, answer)
  row_says_its_fact(clue, puzzle.beach, puzzle.log, crowd)
  if every i in 0..marks.size { clue.scale.weights[i] == 0 or marks[i].has(answer[i]) } {
    weigh_the_same(clue.scale.weights, answer, crowd, marks.size)
  }
}
