// The list's entries: the rows that weigh a patch, with the most useful first.
import ./puzzle { Puzzle }
import ./reading { Verdict, row_verdict }
import ./row { Row }
import ./scale { Range }

// `in_doubt` counts the patches in the row's areas that still lack an exact number.
pub data Entry { row: Row, verdict: Verdict, in_doubt: Int }

pub fn entries_for(puzzle: Puzzle, marks: [Range], patch: Int, badged: [Row]) -> List<Entry> {
  require 0 <= patch < marks.size == puzzle.answer.size

  // It has every row that weighs the patch, once, and no other.
  claim every row in puzzle.rows {
    result.count(entry => entry.row == row) == if weighs(row, patch) { 1 } else { 0 }
  }

  claim every entry in result { entry.is_right(puzzle, marks) }
  claim every i in 1..result.size { result[i - 1].may_precede(result[i], badged) }

  var entries = List<Entry>()
  for position, row in puzzle.rows {
    invariant every other in puzzle.rows {
      entries.count(entry => entry.row == other)
        == if other.position < position and weighs(other, patch) { 1 } else { 0 }
    }

    if row.scale.weights[patch] != 0 { entries.push(entry_of(puzzle, row, marks)) }
  }

  entries.sort_by(entry => (entry.group(badged), entry.in_doubt, entry.row.position))
  entries
}

fn entry_of(puzzle: Puzzle, row: Row, marks: [Range]) -> Entry {
  require puzzle.rows.has(row), marks.size == puzzle.answer.size
  claim result.row == row and result.is_right(puzzle, marks)

  var in_doubt = 0
  for patch, mark in marks {
    if row.scale.weights[patch] != 0 and mark.doubt() > 0 { in_doubt += 1 }
  }

  Entry { row, verdict: row_verdict(puzzle, row, marks), in_doubt }
}

// False sorts before true.
fn Entry.group(self, badged: [Row]) -> (Bool, Bool, Bool) {
  (@verdict != :clashes, not badged.has(@row), @verdict == :fits)
}

// Whether the row has the patch in one of its areas.
spec fn weighs(row: Row, patch: Int) -> Bool {
  0 <= patch < row.scale.weights.size and row.scale.weights[patch] != 0
}

// Whether it's a row of the puzzle, with its card's ✓ or ✗ and the right count.
spec fn Entry.is_right(self, puzzle: Puzzle, marks: [Range]) -> Bool {
  puzzle.rows.has(@row)
    and @row.scale.weights.size == marks.size == puzzle.answer.size
    and @verdict == row_verdict(puzzle, @row, marks)
    and @in_doubt == range_list(0, marks.size)
      .count(i => @row.scale.weights[i] != 0 and marks[i].low != marks[i].high)
}

// The first of these that tells two apart decides: a ✗, a badge, no ✓, fewer patches in doubt, an
// earlier turn, and a higher row.
spec fn Entry.may_precede(self, next: Entry, badged: [Row]) -> Bool {
  if (@verdict == :clashes) != (next.verdict == :clashes) { return @verdict == :clashes }
  if badged.has(@row) != badged.has(next.row) { return badged.has(@row) }
  if (@verdict == :fits) != (next.verdict == :fits) { return next.verdict == :fits }
  if @in_doubt != next.in_doubt { return @in_doubt < next.in_doubt }
  @row.turn <= next.row.turn and @row.position <= next.row.position
}
