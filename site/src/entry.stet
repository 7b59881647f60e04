// The list's entries: the rows that weigh a patch, with the most useful first.
import ./clue { Clue }
import ./puzzle { Puzzle }
import ./reading { Verdict, row_verdict }
import ./scale { Range }

// `row` is the position of a clue. `in_doubt` counts the patches in its areas that still lack an
// exact number.
pub data Entry { key row: Int, verdict: Verdict, in_doubt: Int }

pub fn entries_for(puzzle: Puzzle, marks: [Range], patch: Int, badged: [Clue]) -> List<Entry> {
  require 0 <= patch < marks.size == puzzle.answer.size

  // It has every row that weighs the patch, once, and no other.
  claim every row in 0..puzzle.clues.size {
    result.count(entry => entry.row == row) == if weighs(puzzle.clues, row, patch) { 1 } else { 0 }
  }

  claim every entry in result { entry.is_right(puzzle, marks) }
  claim every i in 1..result.size { result[i - 1].may_precede(result[i], puzzle.clues, badged) }

  var entries = List<Entry>()
  for row, clue in puzzle.clues {
    invariant every other in 0..puzzle.clues.size {
      entries.count(entry => entry.row == other)
        == if other < row and weighs(puzzle.clues, other, patch) { 1 } else { 0 }
    }

    if clue.scale.weights[patch] == 0 { continue }
    entries.push(entry_of(puzzle, marks, row))
  }

  entries.sort_by(
    entry => (entry.group(badged.has(puzzle.clues[entry.row])), entry.in_doubt, entry.row)
  )
  entries
}

fn entry_of(puzzle: Puzzle, marks: [Range], row: Int) -> Entry {
  proved require 0 <= row < puzzle.clues.size, marks.size == puzzle.answer.size
  claim result.row == row and result.is_right(puzzle, marks)

  clue = puzzle.clues[row]
  var in_doubt = 0
  for patch, mark in marks {
    if clue.scale.weights[patch] != 0 and mark.doubt() > 0 { in_doubt += 1 }
  }

  Entry { row, verdict: row_verdict(puzzle, clue, marks), in_doubt }
}

// False sorts before true.
fn Entry.group(self, has_badge: Bool) -> (Bool, Bool, Bool) {
  (@verdict != :clashes, not has_badge, @verdict == :fits)
}

// Whether the clue at this position has the patch in one of its areas.
spec fn weighs(clues: [Clue], row: Int, patch: Int) -> Bool {
  require 0 <= row < clues.size

  weights = clues[row].scale.weights
  0 <= patch < weights.size and weights[patch] != 0
}

// Whether it has its card's ✓ or ✗, and the right count.
spec fn Entry.is_right(self, puzzle: Puzzle, marks: [Range]) -> Bool {
  if not (0 <= @row < puzzle.clues.size) { return false }
  clue = puzzle.clues[@row]
  clue.scale.weights.size == marks.size == puzzle.answer.size
    and @verdict == row_verdict(puzzle, clue, marks)
    and @in_doubt == range_list(0, marks.size)
      .count(i => clue.scale.weights[i] != 0 and marks[i].low != marks[i].high)
}

// The first of these that tells two apart decides: a ✗, a badge, no ✓, fewer patches in doubt, an
// earlier turn, and a higher row.
spec fn Entry.may_precede(self, next: Entry, clues: [Clue], badged: [Clue]) -> Bool {
  if not (0 <= @row < clues.size and 0 <= next.row < clues.size) { return false }
  if (@verdict == :clashes) != (next.verdict == :clashes) { return @verdict == :clashes }
  if badged.has(clues[@row]) != badged.has(clues[next.row]) { return badged.has(clues[@row]) }
  if (@verdict == :fits) != (next.verdict == :fits) { return next.verdict == :fits }
  if @in_doubt != next.in_doubt { return @in_doubt < next.in_doubt }
  clues[@row].turn <= clues[next.row].turn and @row <= next.row
}
