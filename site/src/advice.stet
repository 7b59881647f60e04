// Puts a hint into words.
import ./argument { Argument, argument_for }
import ./hint { Step }
import ./mistake { Mistake }
import ./puzzle { Puzzle }
import ./reading { area }
import ./row { Row }
import ./scale { Range }
import ./words { amount, fact_in_full, patch_name }

pub fn mistake_advice(puzzle: Puzzle, mistake: Mistake) -> Text {
  look = "Have another look at patch {patch_name(mistake.patch)}."
  row = mistake.row
    else return "{look} Your mark there is wrong, but no single comparison shows the mistake yet."

  fact = fact_in_full(puzzle.log[row.turn], row.fact)
  "With your marks, the row “{fact}” can't be true. {look}"
}

// Says where to look, without giving the step away.
pub fn nudge(step: Step) -> Text {
  row = step.row
  look = if row.fact == :takings {
    "These takings count everyone in the orange area."
  } else if area(row.scale, :blue).is_empty() {
    "This move won the orange area, and lost nobody."
  } else if area(row.scale, :orange).is_empty() {
    "The blue area was there for the taking, and nothing would have been lost."
  } else if row.scale.least > 0 {
    "The orange area outweighs the blue one."
  } else {
    "The orange area at least matches the blue one."
  }

  "{look} What does that say about patch {patch_name(step.patch)}?"
}

// Gives the whole argument: what the patch's area must come to, what the rest of that area can
// supply, and so what's left for the patch.
pub fn explanation(puzzle: Puzzle, marks: [Range], step: Step) -> Text {
  argument = argument_for(puzzle, marks, step)
  name = patch_name(step.patch)
  so = if argument.halves == 1 { "Only half of {name} counts, so" } else { "So" }

  // The rest of the area isn't mentioned if there's none, or if it only comes to at least 0.
  is_alone = area(step.row.scale, argument.side).size <= 1
  why = match argument.reason {
    :too_few(_) if is_alone => so
    :too_few(rest) => "Without {name}, it comes to at most {amount(rest)}. {so}"
    :too_many(0) => so
    :too_many(rest) => "Without {name}, it already comes to at least {amount(rest)}. {so}"
    :odd_or_even(rest_has_half) => {
      rest = if rest_has_half { "end in a half" } else { "be a whole number" }
      kind = if rest_has_half == (argument.needed % 2 == 1) { "even" } else { "odd" }
      "Without {name}, it's sure to {rest}. {so} {name} has to be {kind}. So"
    }
  }

  "{demand(step.row, argument)} {why} {name} holds {conclusion(step.range, argument.is_raised)}."
}

// What the patch's area has to come to.
fn demand(row: Row, argument: Argument) -> Text {
  (facing, needed) = (amount(argument.facing), amount(argument.needed))
  if row.fact == :takings { return "Orange comes to exactly {needed}." }
  if area(row.scale, :blue).is_empty() {
    return "The move gained something, so orange needs at least {needed}."
  }

  if area(row.scale, :orange).is_empty() {
    return "Anyone in the blue area would have been worth going for."
  }

  if argument.side == :blue {
    return "Orange comes to at most {facing}, so blue can be at most {needed}."
  }

  if argument.facing == 0 {
    return "Even if blue is empty, orange needs at least {needed} to beat it."
  }

  "Blue comes to at least {facing}, so orange needs at least {needed}."
}

fn conclusion(range: Range, is_raised: Bool) -> Text {
  if range.high == 0 { return "nobody" }
  bound = if is_raised { "at least {range.low}" } else { "at most {range.high}" }
  if range.doubt() == 0 { "{bound}, which makes it exactly {range.low}" } else { bound }
}
