part of argument

// A scale weighs its orange area against its blue one.
proof fn weighs_the_areas(weights: [Weight], crowd: [Count], count: Int) {
  require 0 <= count <= crowd.size == weights.size
  claim weighed(weights, crowd, count)
    == comes_to(weights, :orange, crowd, count) - comes_to(weights, :blue, crowd, count)

  if count > 0 { weighs_the_areas(weights, crowd, count - 1) }
}

// A clue is at its heaviest when the area that favors it is fullest, and the other is emptiest.
// With a sign of -1, the clue is the opposite of the row that's shown.
proof fn heaviest_by_areas(clue: [Weight], row: [Weight], sign: Int, marks: [Range], count: Int) {
  require 0 <= count <= marks.size == row.size, clue.size == row.size, sign == 1 or sign == -1
  require every i, weight in clue { weight == sign * row[i] }
  claim heaviest(clue, marks, count)
    == if sign == 1 {
      comes_to(row, :orange, fullest(marks), count) - comes_to(row, :blue, emptiest(marks), count)
    } else {
      comes_to(row, :blue, fullest(marks), count) - comes_to(row, :orange, emptiest(marks), count)
    }

  if count > 0 { heaviest_by_areas(clue, row, sign, marks, count - 1) }
}

proof fn nothing_is_blue(weights: [Weight], crowd: [Count], count: Int) {
  require 0 <= count <= crowd.size == weights.size, every weight in weights { weight >= 0 }
  claim comes_to(weights, :blue, crowd, count) == 0

  if count > 0 { nothing_is_blue(weights, crowd, count - 1) }
}

// A clue is the row that's shown for it, or else the upper bound of the takings in that row.
proof fn row_matches(puzzle: Puzzle, index: Int) {
  require 0 <= index < puzzle.clues.size

  spec clue = puzzle.clues[index]
  spec row = puzzle.clues[row_of(puzzle.clues, index)]
  spec is_same = clue.scale.least == row.scale.least
    and every i, weight in clue.scale.weights { weight == row.scale.weights[i] }
  spec is_opposite = clue.scale.least == -row.scale.least
    and every i, weight in clue.scale.weights { weight == -row.scale.weights[i] }
  claim is_same or (row.fact == :takings and is_opposite)
  claim if row.fact == :takings { row.bounds_takings(puzzle.beach, puzzle.log[row.turn], 1) }

  prove is_in_place(puzzle.clues, puzzle.beach, puzzle.log, index)
  prove is_in_place(puzzle.clues, puzzle.beach, puzzle.log, row_of(puzzle.clues, index))
}

// If a crowd explains a row's turn, orange leads blue by what the row says.
proof fn row_is_true(puzzle: Puzzle, index: Int, crowd: List<Count>) {
  require 0 <= index < puzzle.clues.size, crowd.size == puzzle.answer.size

  spec row = puzzle.clues[index]
  spec weights = row.scale.weights
  spec lead =
    comes_to(weights, :orange, crowd, crowd.size) - comes_to(weights, :blue, crowd, crowd.size)
  claim if puzzle.log[row.turn].is_explained(puzzle.beach, crowd) {
    lead >= row.scale.least and if row.fact == :takings { lead == row.scale.least }
  }

  weighs_the_areas(weights, crowd, crowd.size)
  clues_say_it_all(puzzle.clues, puzzle.beach, puzzle.log, row.turn, crowd)
}
