// Finds the easiest next step from the player's own marks.
import ./clue { scales_of }
import ./marks { is_solved }
import ./puzzle { Puzzle }
import ./scale { Range, all_known, are_inside, are_spent, narrowing_keeps }

// The clue at position `clue` narrows the patch to `range`.
pub data Step { clue: Int, patch: Int, range: Range }

pub type Hint = mistake(patch: Int) | step(Step)

pub fn next_hint(puzzle: Puzzle, marks: [Range]) -> Hint? {
  require marks.size == puzzle.answer.size

  // Nobody is ever left without a hint, and no hint is false or tells them what they already know.
  claim (result is none) == is_solved(puzzle, marks)
  claim if result is some(:mistake(patch)) {
    0 <= patch < marks.size and not marks[patch].has(puzzle.answer[patch])
  }

  claim if result is some(:step(step)) { step.helps(puzzle, marks) }

  for patch, mark in marks {
    if not mark.has(puzzle.answer[patch]) { return :mistake(patch) }
  }

  steps = open_steps(puzzle, marks)
  :step(try steps.min_by(step => effort(puzzle, marks, step)))
}

// Whether the step rules something out, and keeps the true number.
pub spec fn Step.helps(self, puzzle: Puzzle, marks: [Range]) -> Bool {
  0 <= @clue < puzzle.clues.size
    and 0 <= @patch < marks.size == puzzle.answer.size
    and @range.is_inside(marks[@patch])
    and @range != marks[@patch]
    and @range.has(puzzle.answer[@patch])
}

// All that a single clue can add to marks that have no mistakes.
fn open_steps(puzzle: Puzzle, marks: [Range]) -> List<Step> {
  proved require are_inside(all_known(puzzle.answer), marks)
  claim every step in result { step.helps(puzzle, marks) }
  claim if result.is_empty() { are_spent(scales_of(puzzle.clues), marks) }

  var steps = List<Step>()
  for index in 0..puzzle.clues.size { steps.append(steps_from(puzzle, marks, index)) }

  steps
}

fn steps_from(puzzle: Puzzle, marks: [Range], clue: Int) -> List<Step> {
  proved require are_inside(all_known(puzzle.answer), marks), 0 <= clue < puzzle.clues.size
  claim every step in result { step.helps(puzzle, marks) }
  claim if result.is_empty() { puzzle.clues[clue].scale.is_spent(marks) }

  scale = puzzle.clues[clue].scale
  slack = scale.slack(marks)
  proof narrowing_keeps(scale, all_known(puzzle.answer), marks, slack)
  var steps = List<Step>()
  for patch, mark in marks {
    invariant every step in steps { step.helps(puzzle, marks) }
    invariant if steps.is_empty() {
      every i in 0..patch { scale.weights[i].abs() * marks[i].doubt() <= slack }
    }

    range = mark.narrowed(scale.weights[patch], slack)
    if range != mark { steps.push(Step { clue, patch, range }) }
  }

  steps
}

// A step is easier if its clue has fewer patches in doubt. Of those, the one that rules out the
// most comes first.
fn effort(puzzle: Puzzle, marks: [Range], step: Step) -> (Int, Int, Int) {
  var involved = 0, in_doubt = 0
  for patch, weight in puzzle.clues[step.clue].scale.weights {
    if weight == 0 { continue }
    involved += 1
    if marks[patch].doubt() > 0 { in_doubt += 1 }
  }

  (in_doubt, step.range.doubt() - marks[step.patch].doubt(), involved)
}
