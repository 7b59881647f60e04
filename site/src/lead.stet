// Which rows have something to tell a player, with the marks as they stand.
import ./beach { Count }
import ./puzzle { Puzzle }
import ./reading { is_row_true, row_verdict }
import ./row { Row }
import ./scale { Range, is_within }

part proofs/lead

// The rows that have a badge, which the list, the cards and the log all go by.
pub fn badged_rows(puzzle: Puzzle, marks: [Range], shows_leads: Bool) -> List<Row> {
  require marks.size == puzzle.answer.size
  claim every row in puzzle.rows {
    result.has(row) == (shows_leads and has_news(puzzle, row, marks))
  }

  // A badge never shares a row with a ✓ or a ✗.
  claim every row in result {
    puzzle.rows.has(row) and row_verdict(puzzle, row, marks) == :open
  }

  if shows_leads { puzzle.rows.filter(row => is_lead(puzzle, row, marks)) } else { [] }
}

pub fn is_lead(puzzle: Puzzle, row: Row, marks: [Range]) -> Bool {
  require marks.size == puzzle.answer.size, puzzle.rows.has(row)
  claim result == has_news(puzzle, row, marks)
  claim if result { row_verdict(puzzle, row, marks) == :open }

  verdict = row_verdict(puzzle, row, marks)
  if verdict == :clashes { return false }
  for patch, mark in marks {
    if verdict == :fits or row.scale.weights[patch] == 0 or mark.doubt() == 0 {
      proof leaves_alone(puzzle, row, marks, patch, mark.low)

      // The same goes for the other end of the mark.
      proof leaves_alone(puzzle, row, marks, patch, mark.high)
      continue
    }

    if is_crossed_with(puzzle, row, marks, patch, mark.low) { return true }
    if is_crossed_with(puzzle, row, marks, patch, mark.high) { return true }
  }

  false
}

// Whether the row has no ✗, and rules out the lowest or highest number that some patch's mark
// allows. This reads the beach, the log and the marks, and not the answer.
pub spec fn has_news(puzzle: Puzzle, row: Row, marks: [Range]) -> Bool {
  can_be_true = any crowd: List<Count> {
    is_within(crowd, marks) and is_row_true(puzzle, row, crowd)
  }

  can_be_true and any patch in 0..marks.size { narrows(puzzle, row, marks, patch) }
}

pub spec fn narrows(puzzle: Puzzle, row: Row, marks: [Range], patch: Int) -> Bool {
  require 0 <= patch < marks.size

  rules_out(puzzle, row, marks, patch, marks[patch].low)
    or rules_out(puzzle, row, marks, patch, marks[patch].high)
}

// Whether no way of filling in the marks, with this number in the patch, makes the row true.
pub spec fn rules_out(puzzle: Puzzle, row: Row, marks: [Range], patch: Int, count: Int) -> Bool {
  require 0 <= patch < marks.size

  every crowd: List<Count> {
    if is_within(crowd, marks) and crowd[patch] == count { not is_row_true(puzzle, row, crowd) }
  }
}

// Whether the row would get a ✗ if the patch were marked with exactly this number.
pub fn is_crossed_with(puzzle: Puzzle, row: Row, marks: [Range], patch: Int, count: Count) -> Bool {
  proved require marks.size == puzzle.answer.size, puzzle.rows.has(row)
  proved require 0 <= patch < marks.size, marks[patch].has(count)
  claim result == rules_out(puzzle, row, marks, patch, count)

  var trial: List<Range> = marks
  trial[patch] = Range.exactly(count)
  row_verdict(puzzle, row, trial) == :clashes
}
