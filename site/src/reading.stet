// How a clue reads to a player: which patches are in each area, and what their marks make of it.
import ./clue { Clue }
import ./puzzle { Puzzle }
import ./scale { Range, Scale }

// The orange area favors what the seller did, and the blue one favors what was declined.
pub type Side = orange | blue

// Each sunbather of the patch counts for `halves`, which is 1 or 2.
pub data Term { key patch: Int, halves: Int }

pub fn area(scale: Scale, side: Side) -> List<Term> {
  var terms = List<Term>()
  for patch, weight in scale.weights {
    halves = if side == :orange { weight } else { -weight }
    if halves > 0 { terms.push(Term { patch, halves }) }
  }

  terms
}

// The least and the most that an area can come to, in halves.
pub fn span(terms: [Term], marks: [Range]) -> (Int, Int) {
  low = terms.sum(term => term.halves * marks[term.patch].low)
  high = terms.sum(term => term.halves * marks[term.patch].high)
  (low, high)
}

// A clue fits if it holds however the marks are filled in, and clashes if it can't hold at all.
// The cases are in order from the worst.
pub type Verdict = clashes | open | fits

fn scale_verdict(scale: Scale, marks: [Range]) -> Verdict {
  if scale.slack(marks) < 0 { return :clashes }
  lightest = span(area(scale, :orange), marks).0 - span(area(scale, :blue), marks).1
  if lightest >= scale.least { :fits } else { :open }
}

// The worst verdict of any of these clues.
pub fn verdict(clues: [Clue], marks: [Range]) -> Verdict {
  clues.map(clue => scale_verdict(clue.scale, marks)).min_by(found => Int(found)) else :fits
}

// The clue to show first: a move that weighs as few patches as it can, with some on each side.
pub fn clearest(clues: [Clue]) -> Int {
  positions = List.filled_by(clues.size, index => index)
  positions.min_by(index => {
    scale = clues[index].scale
    (orange, blue) = (area(scale, :orange).size, area(scale, :blue).size)
    (orange == 0 or blue == 0, scale.least != 1, orange + blue)
  }) else panic("there are no clues")
}

pub fn turn_verdicts(puzzle: Puzzle, marks: [Range]) -> List<Verdict> {
  List.filled_by(
    puzzle.log.size,
    turn => verdict(puzzle.clues.filter(clue => clue.turn == turn), marks),
  )
}

// The verdict on a clue's row, which for takings covers both of their bounds.
pub fn row_verdict(puzzle: Puzzle, row: Clue, marks: [Range]) -> Verdict {
  verdict(puzzle.clues.filter(clue => clue.turn == row.turn and clue.fact == row.fact), marks)
}
