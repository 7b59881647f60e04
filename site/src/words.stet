// The names and sentences that the page uses for things.
import ./puzzle { Puzzle }
import ./reading { Term, turn_verdicts }
import ./row { Fact, Row }
import ./scale { Range }
import ./turn { Turn }

// Patches have letters, and stops have numbers.
pub fn patch_name(patch: Int) -> Text { "{Char(u8(65 + patch))}" }

pub fn stop_name(stop: Int) -> Text { "{stop + 1}" }

// Writes a number of halves, as in "½", "3" or "3½".
pub fn amount(halves: Int) -> Text {
  if halves == 1 { "½" } else if halves % 2 == 1 { "{halves / 2}½" } else { "{halves / 2}" }
}

// The noun that follows an amount of takings.
pub fn ice_creams(halves: Int) -> Str {
  if 1 <= halves <= 2 { "ice cream" } else { "ice creams" }
}

pub fn amounts(span: (Int, Int)) -> Text {
  if span.0 == span.1 { amount(span.0) } else { "{amount(span.0)} to {amount(span.1)}" }
}

// Writes an area as a sum, as in "A + ½C".
pub fn sum_of(terms: [Term]) -> Text {
  if terms.is_empty() { return "nobody" }
  terms.map(term => term_in_brief(term)).join(" + ")
}

pub fn term_in_brief(term: Term) -> Text {
  (if term.halves == 1 { "½" } else { "" }) + patch_name(term.patch)
}

// The sign between a row's two sides.
pub fn relation_of(row: Row) -> Str {
  if row.fact == :takings { "=" } else if row.scale.least > 0 { ">" } else { "≥" }
}

// Where a turn is in the log, as in "Day 2, turn 4".
pub fn place_in_log(log: [Turn], index: Int) -> Text {
  day = log[index].day
  "Day {day + 1}, turn {log[..index].count(turn => turn.day == day) + 1}"
}

pub fn move_in_brief(turn: Turn) -> Text {
  if turn.to == turn.from { return "stays {stop_name(turn.to)}" }
  "{stop_name(turn.from)} → {stop_name(turn.to)}"
}

pub fn move_in_full(turn: Turn) -> Text {
  (name, to) = (turn.seller.title, stop_name(turn.to))
  if turn.to == turn.from { return "{name} stayed at {to}" }
  "{name} rolled from {stop_name(turn.from)} to {to}"
}

pub fn fact_in_full(turn: Turn, fact: Fact) -> Text {
  here = stop_name(turn.to)
  :declined(stop) = fact else return "{turn.seller.title}'s takings at {here}"
  there = stop_name(stop)
  if stop == turn.from { return "Stop {here} sold more than staying at {there}" }
  "Stop {here} sold at least as much as stop {there} would"
}

// What's written in a patch, as in "2", "1–3" or nothing.
pub fn mark_in_brief(mark: Range) -> Text {
  if mark == Range {} { return "" }
  if mark.doubt() == 0 { "{mark.low}" } else { "{mark.low}–{mark.high}" }
}

pub fn mark_in_full(mark: Range) -> Text {
  if mark.doubt() == 0 { "holds {mark.low}" } else { "holds {mark.low} to {mark.high}" }
}

// How the puzzle stands, when there's no hint to show.
pub fn status(puzzle: Puzzle, marks: [Range]) -> Text {
  clashes = turn_verdicts(puzzle, marks).count(found => found == :clashes)
  if clashes > 0 {
    return "With these numbers, {clashes.with_noun("turn", "turns")} couldn't have happened. Look for the ✗ in the log."
  }

  if marks.all(mark => mark == Range {}) {
    return "Pick a turn in the log to see which strip of sand outweighed which. Then pick a patch, and mark what you know."
  }

  "{marks.count(mark => mark.doubt() == 0)} of {marks.size} patches filled in."
}
