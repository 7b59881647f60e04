// How a row reads to a player: which patches are in each area, and what their marks make of it.
import ./beach { Beach, Count, share }
import ./filling { all_hold, can_all_hold, must_hold, totals }
import ./marks { is_full, is_solved, lows }
import ./puzzle { Puzzle }
import ./row { Row, bounds_say_it_all, row_says_its_fact, rows_say_it_all, scales_of }
import ./scale { Range, Scale, Weight, is_within }
import ./turn { Turn }

part proofs/reading

// The orange area favors what the seller did, and the blue one favors what was declined.
pub type Side = orange | blue

// Each sunbather of the patch counts for `halves`, which is 1 or 2.
pub data Term { key patch: Int, halves: Int }

// How many halves each sunbather adds to this side of a scale, in a patch with this weight.
pub spec fn halves_on(side: Side, weight: Int) -> Int {
  max(if side == :orange { weight } else { -weight }, 0)
}

pub fn area(scale: Scale, side: Side) -> List<Term> {
  // It has each patch that counts for this side, once, and no others.
  claim every term in result {
    0 <= term.patch < scale.weights.size
      and 0 < term.halves == halves_on(side, scale.weights[term.patch])
  }

  claim every patch, weight in scale.weights {
    halves_on(side, weight) == 0 or any term in result { term.patch == patch }
  }

  claim every i in 1..result.size { result[i - 1].patch < result[i].patch }

  var terms = List<Term>()
  for patch, weight in scale.weights {
    halves = if side == :orange { weight } else { -weight }
    if halves > 0 { terms.push(Term { patch, halves }) }
  }

  terms
}

// What's outlined for any row, and so for any hint. For a declined stop, orange is just the
// patches that buy more from the seller at the chosen stop, and blue is those that would at the
// declined one. For takings, orange is just the seller's customers, and nothing is blue.
pub proof fn outlines_what_was_weighed(puzzle: Puzzle, row: Row, patch: Int) {
  require puzzle.rows.has(row), 0 <= patch < puzzle.beach.patches.size

  spec turn = puzzle.log[row.turn]
  spec (point, stops) = (puzzle.beach.patches[patch], puzzle.beach.stops)
  spec chosen = share(point, stops[turn.to], stops[turn.rival])
  spec declined = match row.fact {
    :declined(stop) => share(point, stops[stop], stops[turn.rival])
    :takings => 0
  }

  claim area(row.scale, :orange).any(term => term.patch == patch) == (chosen > declined)
  claim area(row.scale, :blue).any(term => term.patch == patch) == (chosen < declined)

  prove row.scale.weights[patch] == chosen - declined
}

// How many halves of sunbathers the first `count` patches put on one side of a scale.
pub spec fn comes_to(weights: [Weight], side: Side, crowd: [Count], count: Int) -> Int {
  require 0 <= count <= crowd.size == weights.size

  if count == 0 { return 0 }
  last = count - 1
  comes_to(weights, side, crowd, last) + halves_on(side, weights[last]) * crowd[last]
}

pub spec fn emptiest(marks: [Range]) -> [Count] { marks.map(mark => mark.low) }

pub spec fn fullest(marks: [Range]) -> [Count] { marks.map(mark => mark.high) }

// The least and the most that an area can come to, in halves.
pub fn span(scale: Scale, side: Side, marks: [Range]) -> (Int, Int) {
  require marks.size == scale.weights.size
  claim result.0 == comes_to(scale.weights, side, emptiest(marks), marks.size)
  claim result.1 == comes_to(scale.weights, side, fullest(marks), marks.size)

  var low = 0, high = 0
  for patch, weight in scale.weights {
    halves = max(if side == :orange { weight } else { -weight }, 0)
    low += halves * marks[patch].low
    high += halves * marks[patch].high
  }

  (low, high)
}

// Rows fit if they hold however the marks are filled in, and clash if they can't all hold.
pub type Verdict = clashes | open | fits

pub fn verdict(rows: [Row], marks: [Range]) -> Verdict {
  require every row in rows { row.scale.weights.size == marks.size }
  claim (result == :fits) == every crowd: List<Count> {
    if is_within(crowd, marks) { are_true_of(rows, crowd) }
  }

  claim (result == :clashes) == every crowd: List<Count> {
    if is_within(crowd, marks) { not are_true_of(rows, crowd) }
  }

  scales = scales_of(rows)
  prove every crowd: List<Count> {
    if is_within(crowd, marks) { all_hold(scales, crowd) == are_true_of(rows, crowd) }
  } by {
    prove every row in rows { all_hold(row.bounds(), crowd) == row.holds_for(crowd) } by {
      bounds_say_it_all(row, crowd)
    }
  }

  if not can_all_hold(scales, marks) { return :clashes }
  if scales.all(scale => must_hold(scale, marks)) { :fits } else { :open }
}

spec fn are_true_of(rows: [Row], crowd: [Count]) -> Bool {
  every row in rows { row.holds_for(crowd) }
}

// The row to show first: a move that weighs as few patches as it can, with some on each side.
pub fn clearest(rows: [Row]) -> Row {
  rows.min_by(row => {
    scale = row.scale
    (orange, blue) = (area(scale, :orange).size, area(scale, :blue).size)
    (orange == 0 or blue == 0, scale.least != 1, orange + blue)
  }) else panic("there are no rows")
}

pub fn turn_verdicts(puzzle: Puzzle, marks: [Range]) -> List<Verdict> {
  require marks.size == puzzle.answer.size
  claim result.size == puzzle.log.size
  claim every i, turn in puzzle.log { is_right_verdict(result[i], puzzle.beach, turn, marks) }

  // True marks never get a ✗, and a full beach that's wrong always gets one.
  claim if is_within(puzzle.answer, marks) { not result.has(:clashes) }
  claim if is_full(marks) and not is_solved(puzzle, marks) { result.has(:clashes) }

  List.filled_by(puzzle.log.size, index => turn_verdict(puzzle, index, marks))
}

// A turn gets a ✓ just when the marks are sure to explain it, and a ✗ just when they can't.
spec fn is_right_verdict(found: Verdict, beach: Beach, turn: Turn, marks: [Range]) -> Bool {
  is_sure = every crowd: List<Count> {
    if is_within(crowd, marks) { turn.is_explained(beach, crowd) }
  }

  is_possible = any crowd: List<Count> {
    is_within(crowd, marks) and turn.is_explained(beach, crowd)
  }

  (found == :fits) == is_sure and (found == :clashes) == not is_possible
}

fn turn_verdict(puzzle: Puzzle, index: Int, marks: [Range]) -> Verdict {
  proved require marks.size == puzzle.answer.size, 0 <= index < puzzle.log.size
  claim is_right_verdict(result, puzzle.beach, puzzle.log[index], marks)

  rows = puzzle.rows.filter(row => row.turn == index)
  prove every crowd: List<Count> {
    if is_within(crowd, marks) {
      are_true_of(rows, crowd) == puzzle.log[index].is_explained(puzzle.beach, crowd)
    }
  } by {
    rows_say_it_all(puzzle.rows, puzzle.beach, puzzle.log, index, crowd)
  }

  verdict(rows, marks)
}

pub fn row_verdict(puzzle: Puzzle, row: Row, marks: [Range]) -> Verdict {
  require marks.size == puzzle.answer.size, puzzle.rows.has(row)
  claim never panics
  claim terminates
  claim (result == :fits) == every crowd: List<Count> {
    if is_within(crowd, marks) { is_row_true(puzzle, row, crowd) }
  }

  claim (result == :clashes) == every crowd: List<Count> {
    if is_within(crowd, marks) { not is_row_true(puzzle, row, crowd) }
  }

  prove every crowd: List<Count> {
    if is_within(crowd, marks) { is_row_true(puzzle, row, crowd) == row.holds_for(crowd) }
  } by {
    row_says_its_fact(row, puzzle.beach, puzzle.log, crowd)
  }

  prove is_within(lows(marks), marks)
  possible = totals(row.scale.weights, marks)
  if not possible.any(total => row.is_met_by(total)) { return :clashes }
  if possible.all(total => row.is_met_by(total)) { :fits } else { :open }
}

pub spec fn is_row_true(puzzle: Puzzle, row: Row, crowd: [Count]) -> Bool {
  0 <= row.turn < puzzle.log.size and row.fact.is_true_of(puzzle.beach, puzzle.log[row.turn], crowd)
}
