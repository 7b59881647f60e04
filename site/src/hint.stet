// Finds the easiest next step from the player's own marks.
import ./beach { Count }
import ./lead { has_news, rules_out }
import ./marks { is_solved }
import ./mistake { Mistake, find_mistake }
import ./puzzle { Puzzle }
import ./reading { is_row_true }
import ./row { Row, bounds_say_it_all, row_says_its_fact }
import ./scale {
  Range, Scale, all_known, are_inside, heaviest, is_within, narrowing_is_sound, narrowing_keeps,
}

// The row narrows the patch to `range`.
pub data Step { row: Row, patch: Int, range: Range }

pub type Hint = mistake(Mistake) | step(Step)

// The row that's outlined while the hint shows.
pub fn Hint.row(self) -> Row? {
  match self {
    :mistake(mistake) => mistake.row
    :step(step) => step.row
  }
}

pub fn next_hint(puzzle: Puzzle, marks: [Range]) -> Hint? {
  require marks.size == puzzle.answer.size
  claim never panics
  claim terminates

  // Nobody is ever left without a hint, and no hint is false or tells them what they already know.
  claim (result is none) == is_solved(puzzle, marks)
  claim if result is some(:mistake(mistake)) {
    mistake.is_fair(puzzle, marks) and mistake.is_first(puzzle, marks)
  }

  claim if result is some(:step(step)) {
    step.helps(puzzle, marks) and step.is_fullest(puzzle, marks)
  }

  // A step is never built on a mistake, and owes nothing to the answer.
  claim if result is some(:step(step)) {
    is_within(puzzle.answer, marks) and step.follows(puzzle, marks)
  }

  if find_mistake(puzzle, marks) is some(mistake) { return :mistake(mistake) }
  steps = open_steps(puzzle, marks)
  :step(try steps.min_by(step => effort(puzzle, marks, step)))
}

// Whether the step rules something out, and keeps the true number.
pub spec fn Step.helps(self, puzzle: Puzzle, marks: [Range]) -> Bool {
  puzzle.rows.has(@row)
    and 0 <= @patch < marks.size == puzzle.answer.size
    and @range.is_inside(marks[@patch])
    and @range != marks[@patch]
    and @range.has(puzzle.answer[@patch])
}

// Whether the step rules out all that one of its row's bounds does.
pub spec fn Step.is_fullest(self, puzzle: Puzzle, marks: [Range]) -> Bool {
  @helps(puzzle, marks) and any bound in @row.bounds() { @is_fullest_by(bound, marks) }
}

// Whether a number stays just if the scale could hold with it, when every other patch goes its way.
pub spec fn Step.is_fullest_by(self, scale: Scale, marks: [Range]) -> Bool {
  if not (0 <= @patch < marks.size == scale.weights.size) { return false }
  mark = marks[@patch]
  weight = scale.weights[@patch]
  others = heaviest(scale.weights, marks, marks.size) - max(weight * mark.low, weight * mark.high)
  every count in 0..5 {
    @range.has(count) == (mark.has(count) and others + weight * count >= scale.least)
  }
}

// Whether the step moves one end of the mark to the nearest number that its row doesn't rule out,
// and the lower end if that can move.
pub spec fn Step.is_nearest(self, puzzle: Puzzle, marks: [Range]) -> Bool {
  if not @helps(puzzle, marks) { return false }
  (row, mark, range) = (@row, marks[@patch], @range)
  stops_in_time = if rules_out(puzzle, row, marks, @patch, mark.low) {
    range.high == mark.high and not rules_out(puzzle, row, marks, @patch, range.low)
  } else {
    range.low == mark.low and not rules_out(puzzle, row, marks, @patch, range.high)
  }

  stops_in_time and every count in 0..5 {
    if mark.has(count) and not range.has(count) { rules_out(puzzle, row, marks, @patch, count) }
  }
}

// Whether the marks and the step's own row are enough to make it: however the marks are filled in,
// the patch is in the step's range or the row is false.
pub spec fn Step.follows(self, puzzle: Puzzle, marks: [Range]) -> Bool {
  puzzle.rows.has(@row) and 0 <= @patch < marks.size and every crowd: List<Count> {
    if is_within(crowd, marks) and is_row_true(puzzle, @row, crowd) { @range.has(crowd[@patch]) }
  }
}

// A player whose marks are true is never left without a lead, and Hint always takes them to one.
pub proof fn a_hint_outlines_a_lead(puzzle: Puzzle, marks: [Range]) {
  require is_within(puzzle.answer, marks), not is_solved(puzzle, marks)
  claim next_hint(puzzle, marks) is some(:step(_))
  claim if next_hint(puzzle, marks) is some(hint) {
    hint.row() is some(row) and puzzle.rows.has(row) and has_news(puzzle, row, marks)
  }

  // The answer makes the step's row true, so it has no ✗.
  if next_hint(puzzle, marks) is some(:step(step)) {
    row_says_its_fact(step.row, puzzle.beach, puzzle.log, puzzle.answer)
  }
}

// All that a single row can add to marks that have no mistakes.
fn open_steps(puzzle: Puzzle, marks: [Range]) -> List<Step> {
  proved require are_inside(all_known(puzzle.answer), marks)
  claim every step in result {
    step.is_fullest(puzzle, marks) and step.follows(puzzle, marks)
  }

  claim if result.is_empty() {
    every row in puzzle.rows { row.is_spent(marks) }
  }

  var steps = List<Step>()
  for row in puzzle.rows {
    for bound in row.bounds() { steps.append(steps_from(puzzle, marks, row, bound)) }
  }

  steps
}

fn steps_from(puzzle: Puzzle, marks: [Range], row: Row, scale: Scale) -> List<Step> {
  proved require are_inside(all_known(puzzle.answer), marks), puzzle.rows.has(row)
  proved require row.bounds().has(scale)
  claim every step in result {
    step.is_fullest(puzzle, marks) and step.follows(puzzle, marks)
  }

  claim if result.is_empty() { scale.is_spent(marks) }

  slack = scale.slack(marks)
  proof narrowing_keeps(scale, all_known(puzzle.answer), marks, slack)
  var steps = List<Step>()
  for patch, mark in marks {
    invariant every step in steps {
      step.is_fullest(puzzle, marks) and step.follows(puzzle, marks)
    }

    invariant if steps.is_empty() {
      every i in 0..patch { scale.weights[i].abs() * marks[i].doubt() <= slack }
    }

    range = mark.narrowed(scale.weights[patch], slack)
    prove every crowd: List<Count> {
      if is_within(crowd, marks) and is_row_true(puzzle, row, crowd) { range.has(crowd[patch]) }
    } by {
      row_says_its_fact(row, puzzle.beach, puzzle.log, crowd)
      bounds_say_it_all(row, crowd)
      narrowing_is_sound(scale, crowd, marks, slack)
    }

    if range != mark { steps.push(Step { row, patch, range }) }
  }

  steps
}

// A step is easier if its row has fewer patches in doubt. Of those, the one that rules out the
// most comes first.
fn effort(puzzle: Puzzle, marks: [Range], step: Step) -> (Int, Int, Int) {
  proved require step.helps(puzzle, marks)

  var involved = 0, in_doubt = 0
  for patch, weight in step.row.scale.weights {
    if weight == 0 { continue }
    involved += 1
    if marks[patch].doubt() > 0 { in_doubt += 1 }
  }

  (in_doubt, step.range.doubt() - marks[step.patch].doubt(), involved)
}
