import ./asking { hint_for }
import ./beach { Beach, Count }
import ./hint { next_hint }
import ./lead { is_lead }
import ./level { Level, Number }
import ./row { scales_of }
import ./samples { marks_around, puzzle_of }
import ./scale { nothing_known }
import ./turn { Turn }

// Words the step that a row of the first cove gives for a patch, by the bound with these weights.
fn advice(weights: [Int], patch: Int, known: [(Int, Range)]) -> (Text, Text) {
  puzzle = puzzle_of(:cove, 1)
  scale = scales_of(puzzle.rows)
      .first_where(scale => scale.weights.map(weight => Int(weight)) == weights)
    else panic("no such bound")
  row = puzzle.rows.first_where(row => row.bounds().has(scale)) else panic("no such row")
  var marks = nothing_known(6)
  for (marked, range) in known { marks[marked] = range }
  step = Step { row, patch, range: marks[patch].narrowed(scale.weights[patch], scale.slack(marks)) }

  (nudge(step), explanation(puzzle, marks, step))
}

test "a patch has to outweigh the blue area" {
  expect advice([-1, 0, 0, 0, 2, 0], 4, [(0, Range { low: 2 })])
    == (
      "The orange area outweighs the blue one. What does that say about patch E?",
      "Blue comes to at least 1, so orange needs at least 1½. So E holds at least 2.",
    )
}

test "a patch has to fit under the orange area, along with the rest of the blue one" {
  expect advice([-2, -2, 0, 1, 0, 0], 0, [(1, Range { low: 1 })])
    == (
      "The orange area at least matches the blue one. What does that say about patch A?",
      "Orange comes to at most 2, so blue can be at most 2. "
        + "Without A, it already comes to at least 1. So A holds at most 1.",
    )
  expect advice([-1, 0, 1, 0, 0, 0], 0, [(2, Range { high: 1 })]).1
    == "Orange comes to at most ½, so blue can be at most 0. Only half of A counts, so A holds nobody."
}

test "a move that loses nobody has to win somebody" {
  expect advice([0, 1, 1, 0, 0, 0], 1, [(2, Range.exactly(0))])
    == (
      "This move won the orange area, and lost nobody. What does that say about patch B?",
      "The move gained something, so orange needs at least ½. "
        + "Without B, it comes to at most 0. Only half of B counts, so B holds at least 1.",
    )
}

test "takings bound a patch from below, and from above" {
  known = [
    (1, Range.exactly(2)),
    (2, Range.exactly(1)),
    (3, Range.exactly(4)),
    (4, Range { low: 3 }),
  ]
  expect advice([0, 1, 2, 2, 1, 2], 5, known).1
    == "Orange comes to exactly 10½. Without F, it comes to at most 8. So F holds at least 3."
  expect advice([0, -1, -2, -2, -1, -2], 5, known + [(5, Range { low: 3 })]).1
    == "Orange comes to exactly 10½. Without F, it already comes to at least 7½. "
      + "So F holds at most 3, which makes it exactly 3."
}

// Explains the step that the first cove's takings give for a patch.
fn explain_takings(patch: Int, known: [(Int, Range)]) -> Text {
  puzzle = puzzle_of(:cove, 1)
  takings = puzzle.rows.first_where(row => row.fact == :takings) else panic("no takings")
  var marks = nothing_known(6)
  for (marked, range) in known { marks[marked] = range }
  some(:step(step)) = hint_for(puzzle, marks, takings, patch, true) else panic("there's no step")
  explanation(puzzle, marks, step)
}

test "takings can leave a patch only the even numbers, or the odd ones" {
  expect explain_takings(1, [(1, Range { low: 1 }), (4, Range.exactly(3))])
    == "Orange comes to exactly 10½. Without B, it's sure to end in a half. "
      + "Only half of B counts, so B has to be even. So B holds at least 2."
  expect explain_takings(1, [(1, Range { low: 2, high: 3 }), (4, Range.exactly(3))])
    .ends_with("has to be even. So B holds at most 2, which makes it exactly 2.")
  expect explain_takings(4, [(1, Range.exactly(2))])
    == "Orange comes to exactly 10½. Without E, it's sure to be a whole number. "
      + "Only half of E counts, so E has to be odd. So E holds at least 1."
}

test "a patch that a seller could have had for nothing is empty" {
  stay = Turn { day: 0, seller: :rosa, from: 1, to: 1, rival: 2 }
  reply = Turn { day: 0, seller: :milo, from: 2, to: 2, rival: 1 }
  puzzle = Puzzle.checked(Beach.from_plan("abc."), [stay, reply], [0]) else panic("it was refused")
  step = Step { row: puzzle.rows[1], patch: 0, range: Range.exactly(0) }
  expect nudge(step).starts_with("The blue area was there for the taking")
  expect explanation(puzzle, nothing_known(1), step)
    == "Anyone in the blue area would have been worth going for. "
      + "Only half of A counts, so A holds nobody."
}

// The amounts in a sentence, in halves.
fn figures_in(sentence: Str) -> List<Int> {
  sentence.replace(",", "").replace(".", "").words().list().filter_map(word => {
    if word == "½" { return 1 }
    whole = try (word.strip_suffix("½") else word).to_int()
    whole * 2 + if word.ends_with("½") { 1 } else { 0 }
  })
}

// A step's row as a doubting player would work it out afresh, from the carts. `gains` are the
// halves that each patch's sunbathers add to orange, or to blue if they're negative. `orange`,
// `blue` and the patch's `own` area come to between two amounts, and orange has to win by the
// `margin`.
type Working {
  gains: List<Int>,
  orange: (Int, Int),
  blue: (Int, Int),
  own: (Int, Int),
  margin: Int,
}

fn work_out(puzzle: Puzzle, marks: [Range], step: Step) -> Working {
  turn = puzzle.log[step.row.turn]
  var gains = puzzle.beach.shares(turn.to, turn.rival)
  if step.row.fact is :declined(stop) {
    for i, lost in puzzle.beach.shares(stop, turn.rival) { gains[i] -= lost }
  }

  var orange = (0, 0), blue = (0, 0)
  for i, gain in gains {
    edit total = if gain > 0 { orange } else { blue }
    total = (total.0 + gain.abs() * marks[i].low, total.1 + gain.abs() * marks[i].high)
  }

  own = if gains[step.patch] > 0 { orange } else { blue }
  Working {
    gains,
    orange,
    blue,
    own,
    margin: if step.row.fact == :declined(turn.from) { 1 } else { 0 },
  }
}

fn Working.has_orange(self) -> Bool { @gains.any(gain => gain > 0) }

fn Working.has_blue(self) -> Bool { @gains.any(gain => gain < 0) }

// Each sentence has to be true of the areas, and the last has to follow from the figures before it.
fn expect_sound(puzzle: Puzzle, marks: [Range], step: Step) {
  working = work_out(puzzle, marks, step)
  expect_sound_nudge(working, step)

  text = explanation(puzzle, marks, step)
  sentences = text.split_text(". ").list()
  expect_sound_demand(working, puzzle.log[step.row.turn], step, sentences[0])
  if text.contains("has to be") {
    expect_odd_or_even(working, marks, step, sentences)
  } else {
    expect_too_few_or_many(working, marks[step.patch], step, sentences)
  }

  expect_conclusion(sentences[sentences.size - 1], step.range)
}

fn expect_sound_nudge(working: Working, step: Step) {
  look = nudge(step)
  expect look.ends_with("about patch {patch_name(step.patch)}?")
  expect look.contains("takings") == (step.row.fact == :takings)
  if look.contains("outweighs") { expect working.margin == 1 }
  if look.contains("at least matches") { expect working.margin == 0 }
  if look.contains("lost nobody") { expect not working.has_blue() and working.margin == 1 }
  if look.contains("nothing would have been lost") { expect not working.has_orange() }
}

fn expect_sound_demand(working: Working, turn: Turn, step: Step, sentence: Str) {
  (orange, blue, margin) = (working.orange, working.blue, working.margin)
  (gain, figures) = (working.gains[step.patch], figures_in(sentence))
  if sentence.starts_with("Orange comes to exactly") {
    expect step.row.fact == :takings and turn.takings == figures[0]
  } else if sentence.starts_with("Orange comes to at most") {
    expect gain < 0 and figures == [orange.1, orange.1 - margin]
  } else if sentence.starts_with("Blue comes to at least") {
    expect gain > 0 and figures == [blue.0, blue.0 + margin]
  } else if sentence.starts_with("Even if blue is empty") {
    expect gain > 0 and blue.0 == 0 and margin == 1 and figures == [1]
  } else if sentence.starts_with("The move gained something") {
    expect not working.has_blue() and margin == 1 and figures == [1]
  } else {
    expect sentence.starts_with("Anyone in the blue area")
      and not working.has_orange()
      and margin == 0
  }
}

fn expect_odd_or_even(working: Working, marks: [Range], step: Step, sentences: [Str]) {
  [needs, rest, kind, last] = sentences else panic("odd or even takes four sentences")
  (mark, name) = (marks[step.patch], patch_name(step.patch))
  expect step.row.fact == :takings and working.gains[step.patch].abs() == 1

  // No other mark can add a half or take one away.
  for i, gain in working.gains { expect i == step.patch or gain != 1 or marks[i].doubt() == 0 }

  has_half = (working.own.0 - mark.low) % 2 == 1
  is_odd = (figures_in(needs)[0] % 2 == 1) != has_half
  expect rest
    == "Without {name}, it's sure to {if has_half { "end in a half" } else { "be a whole number" }}"
  expect kind
    == "Only half of {name} counts, so {name} has to be {if is_odd { "odd" } else { "even" }}"

  is_raised = last.contains("at least")
  gone = if is_raised { mark.low } else { mark.high }
  expect (gone % 2 == 1) != is_odd and last.starts_with("So {name} holds")
  expect step.range
    == if is_raised { Range { ..mark, low: gone + 1 } } else { Range { ..mark, high: gone - 1 } }
}

fn expect_too_few_or_many(working: Working, mark: Range, step: Step, sentences: [Str]) {
  (name, halves) = (patch_name(step.patch), working.gains[step.patch].abs())
  last = sentences[sentences.size - 1]
  is_raised = last.contains("at least")
  rest = if is_raised {
    working.own.1 - halves * mark.high
  } else {
    working.own.0 - halves * mark.low
  }

  match sentences {
    // If the rest of the area isn't mentioned, the reader counts it as nothing.
    [_, _] => expect rest == 0
    [_, about_rest, _] => {
      bound = if is_raised { "it comes to at most" } else { "it already comes to at least" }
      expect about_rest.starts_with("Without {name}, {bound}") and figures_in(about_rest) == [rest]
    }
    else => panic("this takes two or three sentences")
  }

  left = (figures_in(sentences[0]).last() else 0) - rest
  expect step.range
    == if is_raised {
      Range { low: left.ceil_div(halves), high: mark.high }
    } else {
      Range { low: mark.low, high: left.floor_div(halves) }
    }

  expect last.starts_with(
    if halves == 1 { "Only half of {name} counts, so {name}" } else { "So {name}" }
  )
}

fn expect_conclusion(last: Str, follows: Range) {
  expect last.ends_with("nobody.") == (follows.high == 0)
  if follows.high > 0 {
    bound = if last.contains("at least") { follows.low } else { follows.high }
    expect figures_in(last) == List.filled(if follows.doubt() == 0 { 2 } else { 1 }, bound * 2)
  }
}

test "every explanation adds up, on any beach and from any true marks" (
  level: Level,
  number: Number,
  margins: [(Count, Count); 14],
) {
  set_time_limit(120s)
  puzzle = puzzle_of(level, number)
  for start in [nothing_known(puzzle.answer.size), marks_around(puzzle.answer, margins)] {
    var marks = copy start
    while next_hint(puzzle, marks) is some(:step(step)) {
      expect_sound(puzzle, marks, step)
      marks[step.patch] = step.range
    }
  }
}

// Marks that are exact in some patches are what leaves another odd or even.
test "so does the explanation of every lead, with any patch picked" (
  level: Level,
  number: Number,
  margins: [(Count, Count); 14],
  is_known: [Bool; 14],
) {
  set_time_limit(120s)
  puzzle = puzzle_of(level, number)
  var marks = marks_around(puzzle.answer, margins)
  for patch, count in puzzle.answer {
    if is_known[patch] { marks[patch] = Range.exactly(count) }
  }

  for row in puzzle.rows {
    if not is_lead(puzzle, row, marks) { continue }
    for picked in 0..marks.size {
      some(:step(step)) = hint_for(puzzle, marks, row, picked, true) else panic("there's no step")
      expect_sound(puzzle, marks, step)
    }
  }
}
