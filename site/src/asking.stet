// The hint that a player gets, which depends on the row and the patch that they're looking at.
import ./hint { Hint, Step, next_hint }
import ./lead { has_news, is_crossed_with, narrows, rules_out }
import ./marks { is_solved }
import ./puzzle { Puzzle }
import ./row { Row, row_says_its_fact }
import ./scale { Range, is_within }

// `picked` is a patch.
pub fn hint_for(
  puzzle: Puzzle,
  marks: [Range],
  outlined: Row,
  picked: Int,
  shows_leads: Bool,
) -> Hint? {
  require 0 <= picked < marks.size == puzzle.answer.size, puzzle.rows.has(outlined)
  claim never panics
  claim terminates

  spec follows_lead =
    shows_leads and has_news(puzzle, outlined, marks) and is_within(puzzle.answer, marks)

  // On a badge, the step comes from that row. It's about the picked patch if the row narrows it,
  // and otherwise about the first that it does.
  claim if follows_lead {
    result is some(:step(step))
      and step.row == outlined
      and step.is_nearest(puzzle, marks)
      and if narrows(puzzle, outlined, marks, picked) {
        step.patch == picked
      } else {
        every earlier in 0..step.patch { not narrows(puzzle, outlined, marks, earlier) }
      }
  }

  claim if not follows_lead { result == next_hint(puzzle, marks) }

  // Wherever a player looks, they're never left without a hint, and no step is built on a mistake,
  // loses the true number or takes a guess.
  claim (result is none) == is_solved(puzzle, marks)
  claim if result is some(:step(step)) {
    is_within(puzzle.answer, marks) and step.helps(puzzle, marks) and step.follows(puzzle, marks)
  }

  // A wrong mark comes first, since a lead that rests on one could rule out the true number.
  usual = next_hint(puzzle, marks)
  if not shows_leads or usual is not some(:step(_)) { return usual }
  if step_about(puzzle, marks, outlined, picked) is some(step) { return :step(step) }
  for patch in 0..marks.size {
    if step_about(puzzle, marks, outlined, patch) is some(step) { return :step(step) }
  }

  usual
}

// Moves one end of the patch's mark past all that the row rules out there. It stops at the true
// number, if not before.
fn step_about(puzzle: Puzzle, marks: [Range], row: Row, patch: Int) -> Step? {
  proved require is_within(puzzle.answer, marks)
  proved require puzzle.rows.has(row), 0 <= patch < marks.size
  claim (result is none) == not narrows(puzzle, row, marks, patch)
  claim if result is some(step) {
    step.row == row and step.patch == patch and step.is_nearest(puzzle, marks)
  }

  mark = marks[patch]
  proof row_says_its_fact(row, puzzle.beach, puzzle.log, puzzle.answer)
  prove not rules_out(puzzle, row, marks, patch, puzzle.answer[patch])
  var low = mark.low, high = mark.high
  while is_crossed_with(puzzle, row, marks, patch, low) {
    invariant mark.low <= low <= puzzle.answer[patch]
    invariant every count in mark.low..low { rules_out(puzzle, row, marks, patch, count) }

    low += 1
  }

  if low == mark.low {
    while is_crossed_with(puzzle, row, marks, patch, high) {
      // The true number stops this end too.
      invariant puzzle.answer[patch] <= high <= mark.high
      invariant every count in high + 1..mark.high + 1 {
        rules_out(puzzle, row, marks, patch, count)
      }

      high -= 1
    }
  }

  range = Range { low, high }
  if range == mark { none } else { Step { row, patch, range } }
}
