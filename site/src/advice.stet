// Puts a hint into words.
import ./clue { Clue, row_of }
import ./hint { Step }
import ./puzzle { Puzzle }
import ./reading { Side, area, span }
import ./scale { Range }
import ./words { amount, patch_name }

pub fn mistake_advice(patch: Int) -> Text {
  "Have another look at patch {patch_name(patch)}. Your mark there rules out its real number."
}

// Says where to look, without giving the step away.
pub fn nudge(puzzle: Puzzle, step: Step) -> Text {
  clue = puzzle.clues[step.clue]
  look = if clue.fact == :takings {
    "These takings count everyone in the orange area."
  } else if area(clue.scale, :blue).is_empty() {
    "This move won the orange area, and lost nobody."
  } else if area(clue.scale, :orange).is_empty() {
    "The blue area was there for the taking, and nothing would have been lost."
  } else if clue.scale.least > 0 {
    "The orange area outweighs the blue one."
  } else {
    "The orange area at least matches the blue one."
  }

  "{look} What does that say about patch {patch_name(step.patch)}?"
}

// Gives the whole argument: what the patch's area must come to, what the rest of that area can
// supply, and so what's left for the patch.
pub fn explanation(puzzle: Puzzle, marks: [Range], step: Step) -> Text {
  row = puzzle.clues[row_of(puzzle.clues, step.clue)]
  is_raised = step.range.low > marks[step.patch].low
  side: Side = if row.scale.weights[step.patch] > 0 { :orange } else { :blue }
  others = area(row.scale, side).filter(term => term.patch != step.patch)
  name = patch_name(step.patch)

  var text = demand(row, side, marks)
  (least, most) = span(others, marks)
  if not others.is_empty() and is_raised {
    text.add(" Without {name}, it comes to at most {amount(most)}.")
  } else if least > 0 {
    text.add(" Without {name}, it already comes to at least {amount(least)}.")
  }

  is_half = row.scale.weights[step.patch].abs() == 1
  text.add(if is_half { " Only half of {name} counts, so" } else { " So" })
  "{text} {name} holds {conclusion(step.range, is_raised)}."
}

// What the area on this side has to come to.
fn demand(row: Clue, side: Side, marks: [Range]) -> Text {
  margin = row.scale.least
  if row.fact == :takings { return "Orange comes to exactly {amount(margin)}." }
  (orange, blue) = (area(row.scale, :orange), area(row.scale, :blue))
  if blue.is_empty() {
    return "The move gained something, so orange needs at least ½."
  }

  if orange.is_empty() {
    return "Anyone in the blue area would have been worth going for."
  }

  if side == :orange {
    floor = span(blue, marks).0
    if floor == 0 {
      return "Even if blue is empty, orange needs at least ½ to beat it."
    }

    return "Blue comes to at least {amount(floor)}, so orange needs at least {amount(floor + margin)}."
  }

  ceiling = span(orange, marks).1
  "Orange comes to at most {amount(ceiling)}, so blue can be at most {amount(ceiling - margin)}."
}

fn conclusion(range: Range, is_raised: Bool) -> Text {
  if range.high == 0 { return "nobody" }
  bound = if is_raised { "at least {range.low}" } else { "at most {range.high}" }
  if range.doubt() == 0 { "{bound}, which makes it exactly {range.low}" } else { bound }
}
