// How a clue reads to a player: which patches are in each area, and what their marks make of it.
import ./beach { share }
import ./clue { Clue, row_of }
import ./puzzle { Puzzle }
import ./scale { Range, Scale }

// The orange area favors what the seller did, and the blue one favors what was declined.
pub type Side = orange | blue

// Each sunbather of the patch counts for `halves`, which is 1 or 2.
pub data Term { key patch: Int, halves: Int }

// How many halves each sunbather adds to this side of a scale, in a patch with this weight.
pub spec fn halves_on(side: Side, weight: Int) -> Int {
  max(if side == :orange { weight } else { -weight }, 0)
}

pub fn area(scale: Scale, side: Side) -> List<Term> {
  // It has each patch that counts for this side, once, and no others.
  claim every term in result {
    0 <= term.patch < scale.weights.size
      and 0 < term.halves == halves_on(side, scale.weights[term.patch])
  }

  claim every patch, weight in scale.weights {
    halves_on(side, weight) == 0 or any term in result { term.patch == patch }
  }

  claim every i in 1..result.size { result[i - 1].patch < result[i].patch }

  var terms = List<Term>()
  for patch, weight in scale.weights {
    halves = if side == :orange { weight } else { -weight }
    if halves > 0 { terms.push(Term { patch, halves }) }
  }

  terms
}

// What's outlined for any clue, and so for any hint. For a declined stop, orange is just the
// patches that buy more from the seller at the chosen stop, and blue is those that would at the
// declined one. For takings, orange is just the seller's customers, and nothing is blue.
pub proof fn outlines_what_was_weighed(puzzle: Puzzle, clue: Int, patch: Int) {
  require 0 <= clue < puzzle.clues.size, 0 <= patch < puzzle.beach.patches.size

  spec row = puzzle.clues[row_of(puzzle.clues, clue)]
  spec turn = puzzle.log[puzzle.clues[clue].turn]
  spec (point, stops) = (puzzle.beach.patches[patch], puzzle.beach.stops)
  spec chosen = share(point, stops[turn.to], stops[turn.rival])
  spec declined = match puzzle.clues[clue].fact {
    :declined(stop) => share(point, stops[stop], stops[turn.rival])
    :takings => 0
  }

  claim area(row.scale, :orange).any(term => term.patch == patch) == (chosen > declined)
  claim area(row.scale, :blue).any(term => term.patch == patch) == (chosen < declined)
}

// The least and the most that an area can come to, in halves.
pub fn span(terms: [Term], marks: [Range]) -> (Int, Int) {
  low = terms.sum(term => term.halves * marks[term.patch].low)
  high = terms.sum(term => term.halves * marks[term.patch].high)
  (low, high)
}

// A clue fits if it holds however the marks are filled in, and clashes if it can't hold at all.
// The cases are in order from the worst.
pub type Verdict = clashes | open | fits

fn scale_verdict(scale: Scale, marks: [Range]) -> Verdict {
  if scale.slack(marks) < 0 { return :clashes }
  lightest = span(area(scale, :orange), marks).0 - span(area(scale, :blue), marks).1
  if lightest >= scale.least { :fits } else { :open }
}

// The worst verdict of any of these clues.
pub fn verdict(clues: [Clue], marks: [Range]) -> Verdict {
  clues.map(clue => scale_verdict(clue.scale, marks)).min_by(found => Int(found)) else :fits
}

// The clue to show first: a move that weighs as few patches as it can, with some on each side.
pub fn clearest(clues: [Clue]) -> Int {
  positions = List.filled_by(clues.size, index => index)
  positions.min_by(index => {
    scale = clues[index].scale
    (orange, blue) = (area(scale, :orange).size, area(scale, :blue).size)
    (orange == 0 or blue == 0, scale.least != 1, orange + blue)
  }) else panic("there are no clues")
}

pub fn turn_verdicts(puzzle: Puzzle, marks: [Range]) -> List<Verdict> {
  List.filled_by(
    puzzle.log.size,
    turn => verdict(puzzle.clues.filter(clue => clue.turn == turn), marks),
  )
}

// The verdict on a clue's row, which for takings covers both of their bounds.
pub fn row_verdict(puzzle: Puzzle, row: Clue, marks: [Range]) -> Verdict {
  verdict(puzzle.clues.filter(clue => clue.turn == row.turn and clue.fact == row.fact), marks)
}
