// Which rows have something to tell a player, with the marks as they stand.
import ./beach { Count }
import ./clue { Clue }
import ./puzzle { Puzzle }
import ./reading { is_row_true, row_verdict }
import ./scale { Range, is_within }

pub fn is_lead(puzzle: Puzzle, row: Clue, marks: [Range]) -> Bool {
  require marks.size == puzzle.answer.size, puzzle.clues.has(row)
  claim result == has_news(puzzle, row, marks)

  if row_verdict(puzzle, row, marks) != :open { return false }
  for patch, mark in marks {
    if row.scale.weights[patch] == 0 or mark.doubt() == 0 { continue }
    if is_crossed_with(puzzle, row, marks, patch, mark.low) { return true }
    if is_crossed_with(puzzle, row, marks, patch, mark.high) { return true }
  }

  false
}

// Whether the row has no ✗, and rules out the lowest or highest number that some patch's mark
// allows. This reads the beach, the log and the marks, and not the answer.
pub spec fn has_news(puzzle: Puzzle, row: Clue, marks: [Range]) -> Bool {
  can_be_true = any crowd: List<Count> {
    is_within(crowd, marks) and is_row_true(puzzle, row, crowd)
  }

  can_be_true and any patch, mark in marks {
    rules_out(puzzle, row, marks, patch, mark.low)
      or rules_out(puzzle, row, marks, patch, mark.high)
  }
}

// Whether no way of filling in the marks, with this number in the patch, makes the row true.
spec fn rules_out(puzzle: Puzzle, row: Clue, marks: [Range], patch: Int, count: Int) -> Bool {
  require 0 <= patch < marks.size

  every crowd: List<Count> {
    if is_within(crowd, marks) and crowd[patch] == count { not is_row_true(puzzle, row, crowd) }
  }
}

// Whether the row would get a ✗ if the patch were marked with exactly this number.
fn is_crossed_with(puzzle: Puzzle, row: Clue, marks: [Range], patch: Int, count: Count) -> Bool {
  proved require marks.size == puzzle.answer.size, puzzle.clues.has(row)
  proved require 0 <= patch < marks.size, marks[patch].has(count)
  claim result == rules_out(puzzle, row, marks, patch, count)

  var trial: List<Range> = marks
  trial[patch] = Range.exactly(count)
  row_verdict(puzzle, row, trial) == :clashes
}
