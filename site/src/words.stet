// The names and sentences that the page uses for things.
import ./clue { Fact }
import ./reading { Term }
import ./turn { Turn }

// Patches have letters, and stops have numbers.
pub fn patch_name(patch: Int) -> Text { "{Char(u8(65 + patch))}" }

pub fn stop_name(stop: Int) -> Text { "{stop + 1}" }

// Writes a number of halves, as in "½", "3" or "3½".
pub fn amount(halves: Int) -> Text {
  if halves == 1 { "½" } else if halves % 2 == 1 { "{halves / 2}½" } else { "{halves / 2}" }
}

pub fn amounts(span: (Int, Int)) -> Text {
  if span.0 == span.1 { amount(span.0) } else { "{amount(span.0)} to {amount(span.1)}" }
}

// Writes an area as a sum, as in "A + ½C".
pub fn sum_of(terms: [Term]) -> Text {
  if terms.is_empty() { return "nobody" }
  terms.map(term => (if term.halves == 1 { "½" } else { "" }) + patch_name(term.patch)).join(" + ")
}

pub fn move_in_brief(turn: Turn) -> Text {
  if turn.to == turn.from { return "stays {stop_name(turn.to)}" }
  "{stop_name(turn.from)} → {stop_name(turn.to)}"
}

pub fn move_in_full(turn: Turn) -> Text {
  (name, to) = (turn.seller.title, stop_name(turn.to))
  if turn.to == turn.from { return "{name} stayed at {to}" }
  "{name} rolled from {stop_name(turn.from)} to {to}"
}

pub fn fact_in_full(turn: Turn, fact: Fact) -> Text {
  here = stop_name(turn.to)
  :declined(stop) = fact else return "{turn.seller.title}'s takings at {here}"
  there = stop_name(stop)
  if stop == turn.from { return "Stop {here} sold more than staying at {there}" }
  "Stop {here} sold at least as much as stop {there} would"
}
