// The hint that a player gets, which depends on the row and the patch that they're looking at.
import ./hint { Hint, Step, next_hint }
import ./lead { is_crossed_with }
import ./puzzle { Puzzle }
import ./scale { Range }

// `outlined` is the position of a clue, and `picked` is a patch.
pub fn hint_for(
  puzzle: Puzzle,
  marks: [Range],
  outlined: Int,
  picked: Int,
  shows_leads: Bool,
) -> Hint? {
  require 0 <= picked < marks.size == puzzle.answer.size, 0 <= outlined < puzzle.clues.size

  // A wrong mark comes first, since a lead that rests on one could rule out the true number.
  usual = next_hint(puzzle, marks)
  if not shows_leads or usual is not some(:step(_)) { return usual }
  if step_about(puzzle, marks, outlined, picked) is some(step) { return :step(step) }
  for patch in 0..marks.size {
    if step_about(puzzle, marks, outlined, patch) is some(step) { return :step(step) }
  }

  usual
}

// Moves one end of the patch's mark past all that the clue's row rules out there. It stops at the
// true number, if not before.
fn step_about(puzzle: Puzzle, marks: [Range], clue: Int, patch: Int) -> Step? {
  (row, mark) = (puzzle.clues[clue], marks[patch])
  var low = mark.low, high = mark.high
  while is_crossed_with(puzzle, row, marks, patch, low) { low += 1 }

  if low == mark.low {
    while is_crossed_with(puzzle, row, marks, patch, high) { high -= 1 }
  }

  range = Range { low, high }
  if range == mark { none } else { Step { clue, patch, range } }
}
