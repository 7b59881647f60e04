// A puzzle, and the check that's the only way to make one.
import ./beach { Beach, Count }
import ./days { begins_rightly, ends_rightly, is_whole_days }
import ./row { Row, are_in_order, covers, rows_of, scales_of }
import ./scale { Range, Scale, all_known, are_inside, are_spent, deduce, nothing_known }
import ./turn { Turn, best_stop, explains }

pub type Puzzle {
  pub readonly beach: Beach,
  pub readonly log: List<Turn>,
  pub readonly rows: List<Row>,
  pub readonly answer: List<Count>,
}
  // The sellers take turns through whole days, and do what's best for them with this crowd.
  claim @log.size > 0
    and every i in 0..@log.size { begins_rightly(@log, i) and ends_rightly(@log, i) }
  claim explains(@beach, @answer, @log)
  // No cart jumps a stop.
  claim every turn in @log { turn.from - 1 <= turn.to <= turn.from + 1 }
  // A seller who moves is never torn: each stop that was passed over would have sold less.
  claim every turn in @log {
    every stop in 0..@beach.stops.size {
      if turn.to != turn.from and turn.declined(@beach, stop) {
        @beach.sales(@answer, stop, turn.rival) < @beach.sales(@answer, turn.to, turn.rival)
      }
    }
  }
  // No other crowd would make them do the same.
  claim every crowd: List<Count> {
    if explains(@beach, crowd, @log) { crowd == @answer }
  }
  // Takings are only given where they're needed: without any one of them, another crowd would fit.
  claim every i, turn in @log {
    turn.takings is none or has_rival(@beach, hide_takings(@log, i), @answer)
  }
  // Each row is just what its turn says, and no declined stop or takings is left without one.
  claim every row in @rows { row.is_faithful(@beach, @log) }
  claim every i in 0..@log.size { covers(@rows, @beach, @log, i) }
  claim are_in_order(@rows) and every i, row in @rows { row.position == i }
  // The rows are true, and one of them has something to say until the whole crowd is known.
  claim every row in @rows { row.follows_from(@beach, @log) }
  claim every ranges: List<Range> {
    if ranges.size == @answer.size and (every row in @rows { row.is_spent(ranges) }) {
      are_inside(ranges, all_known(@answer))
    }
  }

// It's none unless the log and its answer keep all of a Puzzle's rules.
pub fn Puzzle.checked(beach: Beach, log: [Turn], answer: [Count]) -> Puzzle? {
  claim if result is some(puzzle) {
    puzzle.beach == beach and puzzle.log == log and puzzle.answer == answer
  }

  if not is_whole_days(log) or not explains(beach, answer, log) { return none }
  for turn in log {
    if best_stop(beach, answer, turn.from, turn.rival) != turn.to { return none }
  }

  rows = rows_of(beach, log)
  if deduce(scales_of(rows), nothing_known(answer.size)) != all_known(answer) { return none }
  for i, turn in log {
    if turn.takings is not none and not finds_rival(beach, hide_takings(log, i), answer) {
      return none
    }
  }

  prove every crowd: List<Count> {
    if explains(beach, crowd, log) { are_spent(scales_of(rows), all_known(crowd)) }
  }

  Puzzle { beach, log, rows, answer }
}

pub fn hide_takings(log: [Turn], index: Int) -> List<Turn> {
  claim result.size == log.size
  claim every i, turn in log {
    result[i] == Turn { ..turn, takings: if i == index { none } else { turn.takings } }
  }

  List.filled_by(log.size, i => if i == index { Turn { ..log[i], takings: none } } else { log[i] })
}

// Whether some other crowd than the answer explains the log.
pub spec fn has_rival(beach: Beach, log: [Turn], answer: [Count]) -> Bool {
  any crowd: List<Count> { crowd != answer and explains(beach, crowd, log) }
}

fn finds_rival(beach: Beach, log: [Turn], answer: [Count]) -> Bool {
  claim if result { has_rival(beach, log, answer) }

  scales = scales_of(rows_of(beach, log))
  rival = find_other(scales, nothing_known(answer.size), answer) else return false
  rival != answer and explains(beach, rival, log)
}

// Searches the ranges for a crowd that satisfies the scales, and isn't `known`.
fn find_other(scales: [Scale], start: [Range], known: [Count]) -> List<Count>? {
  var ranges = deduce(scales, start)
  if scales.any(scale => scale.slack(ranges) < 0) { return none }
  open = ranges.find_where(range => range.doubt() > 0) else {
    crowd = ranges.map(range => range.low)
    return if crowd == known { none } else { crowd }
  }

  Range { low, high } = ranges[open]
  for count in low..=high {
    ranges[open] = Range.exactly(count)
    if find_other(scales, ranges, known) is some(crowd) { return crowd }
  }

  none
}
