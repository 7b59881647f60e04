part of mistake

import ../row { row_says_its_fact }
import ../scale { weigh_the_same }

// If every mark in the areas were true, the answer's numbers there would make the row true.
proof fn a_cross_weighs_a_wrong_mark(puzzle: Puzzle, row: Row, marks: [Range]) {
  require puzzle.rows.has(row), marks.size == puzzle.answer.size
  require is_crossed(puzzle, row, marks)

  spec answer = puzzle.answer
  claim row.scale.weights.size == marks.size
    and any i in 0..marks.size { row.scale.weights[i] != 0 and not marks[i].has(answer[i]) }

  spec crowd: List<Count> = range_list(0, marks.size)
    .map(i => if marks[i].has(answer[i]) { answer[i] } else { marks[i].low })
  row_says_its_fact(row, puzzle.beach, puzzle.log, answer)
  row_says_its_fact(row, puzzle.beach, puzzle.log, crowd)
  if every i in 0..marks.size { row.scale.weights[i] == 0 or marks[i].has(answer[i]) } {
    weigh_the_same(row.scale.weights, answer, crowd, marks.size)
  }
}
