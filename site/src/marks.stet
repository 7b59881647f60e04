// What the player writes in the patches, and whether it solves the puzzle.
import ./beach { Count, most_in_patch }
import ./puzzle { Puzzle }
import ./scale { Range, all_known }
import ./turn { explains }

pub type Note = exactly(Count) | at_least(Count) | at_most(Count) | blank

// A new bound keeps the one at the other end, unless the two would contradict each other.
pub fn noted(mark: Range, note: Note) -> Range {
  claim match note {
    :exactly(count) => result.low == count and result.high == count
    :at_least(low) => result.low == low
      and result.high == if low > mark.high { 4 } else { mark.high }
    :at_most(high) => result.high == high
      and result.low == if high < mark.low { 0 } else { mark.low }
    :blank => result.low == 0 and result.high == 4
  }

  match note {
    :exactly(count) => Range.exactly(count)
    :at_least(low) => Range { low, high: if mark.high < low { most_in_patch } else { mark.high } }
    :at_most(high) => Range { low: if mark.low > high { 0 } else { mark.low }, high }
    :blank => Range {}
  }
}

pub fn is_full(marks: [Range]) -> Bool { marks.all(mark => mark.low == mark.high) }

pub fn is_solved(puzzle: Puzzle, marks: [Range]) -> Bool {
  // A player wins with any crowd that explains the log, and with nothing else.
  claim result == (is_full(marks) and explains(puzzle.beach, lows(marks), puzzle.log))

  marks == all_known(puzzle.answer)
}

pub fn lows(marks: [Range]) -> List<Count> { marks.map(mark => mark.low) }
