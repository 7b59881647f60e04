// A patch's trail through the log: the rows that weigh it, with the most useful first.
import ./clue { Clue, row_of }
import ./lead { has_news, is_lead }
import ./puzzle { Puzzle }
import ./reading { Verdict, row_verdict }
import ./scale { Range }

// `row` is the position of a clue. `in_doubt` counts the patches in its areas that still lack an
// exact number.
pub data Mention { key row: Int, verdict: Verdict, has_badge: Bool, in_doubt: Int }
  where verdict == :open or not has_badge

pub fn trail(puzzle: Puzzle, marks: [Range], patch: Int, shows_leads: Bool) -> List<Mention> {
  require 0 <= patch < marks.size == puzzle.answer.size

  // It has every row that weighs the patch, once, and no other.
  claim every row in 0..puzzle.clues.size {
    result.count(mention => mention.row == row)
      == if weighs(puzzle.clues, row, patch) { 1 } else { 0 }
  }

  claim every mention in result { mention.is_right(puzzle, marks, shows_leads) }
  claim every i in 1..result.size { result[i - 1].may_precede(result[i], puzzle.clues) }

  var mentions = List<Mention>()
  for row, clue in puzzle.clues {
    invariant every other in 0..puzzle.clues.size {
      mentions.count(mention => mention.row == other)
        == if other < row and weighs(puzzle.clues, other, patch) { 1 } else { 0 }
    }

    if clue.scale.weights[patch] == 0 or row_of(puzzle.clues, row) != row { continue }
    mentions.push(mention_of(puzzle, marks, row, shows_leads))
  }

  mentions.sort_by(mention => (mention.group(), mention.in_doubt, mention.row))
  mentions
}

fn mention_of(puzzle: Puzzle, marks: [Range], row: Int, shows_leads: Bool) -> Mention {
  proved require 0 <= row < puzzle.clues.size, marks.size == puzzle.answer.size
  claim result.row == row and result.is_right(puzzle, marks, shows_leads)

  clue = puzzle.clues[row]
  var in_doubt = 0
  for patch, mark in marks {
    if clue.scale.weights[patch] != 0 and mark.doubt() > 0 { in_doubt += 1 }
  }

  verdict = row_verdict(puzzle, clue, marks)
  Mention { row, verdict, has_badge: shows_leads and is_lead(puzzle, clue, marks), in_doubt }
}

fn Mention.group(self) -> Int {
  match @verdict {
    :clashes => 0
    :open => if @has_badge { 1 } else { 2 }
    :fits => 3
  }
}

// Whether the clue at this position is a row of its card, and has the patch in one of its areas.
spec fn weighs(clues: [Clue], row: Int, patch: Int) -> Bool {
  require 0 <= row < clues.size

  weights = clues[row].scale.weights
  0 <= patch < weights.size
    and weights[patch] != 0
    and every earlier in 0..row { not clues[earlier].is_like(clues[row]) }
}

// Whether it has its card's ✓ or ✗, a badge just if it's a lead that's shown, and the right count.
spec fn Mention.is_right(self, puzzle: Puzzle, marks: [Range], shows_leads: Bool) -> Bool {
  if not (0 <= @row < puzzle.clues.size) { return false }
  clue = puzzle.clues[@row]
  clue.scale.weights.size == marks.size == puzzle.answer.size
    and @verdict == row_verdict(puzzle, clue, marks)
    and @has_badge == (shows_leads and has_news(puzzle, clue, marks))
    and @in_doubt == range_list(0, marks.size)
      .count(i => clue.scale.weights[i] != 0 and marks[i].low != marks[i].high)
}

// The first of these that tells two apart decides: a ✗, a badge, no ✓, fewer patches in doubt, an
// earlier turn, and a higher row.
spec fn Mention.may_precede(self, next: Mention, clues: [Clue]) -> Bool {
  if not (0 <= @row < clues.size and 0 <= next.row < clues.size) { return false }
  if (@verdict == :clashes) != (next.verdict == :clashes) { return @verdict == :clashes }
  if @has_badge != next.has_badge { return @has_badge }
  if (@verdict == :fits) != (next.verdict == :fits) { return next.verdict == :fits }
  if @in_doubt != next.in_doubt { return @in_doubt < next.in_doubt }
  clues[@row].turn <= clues[next.row].turn and @row <= next.row
}
