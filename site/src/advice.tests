import ./beach { Beach }
import ./level { PuzzleId }
import ./scale { nothing_known }
import ./setter { set_puzzle }
import ./turn { Turn }

// Words the step that a clue of the first cove gives for a patch. The clue is named by its weights.
fn advice(weights: [Int], patch: Int, known: [(Int, Range)]) -> (Text, Text) {
  puzzle = set_puzzle(PuzzleId { level: :cove, number: 1 }) else panic("no puzzle was set")
  clue = puzzle.clues.find_where(clue => clue.scale.weights.map(weight => Int(weight)) == weights)
    else panic("no such clue")
  var marks = nothing_known(6)
  for (marked, range) in known { marks[marked] = range }
  scale = puzzle.clues[clue].scale
  step = Step {
    clue,
    patch,
    range: marks[patch].narrowed(scale.weights[patch], scale.slack(marks)),
  }

  (nudge(puzzle, step), explanation(puzzle, marks, step))
}

test "a patch has to outweigh the blue area" {
  expect advice([-1, 0, 0, 0, 2, 0], 4, [(0, Range { low: 2 })])
    == (
      "The orange area outweighs the blue one. What does that say about patch E?",
      "Blue comes to at least 1, so orange needs at least 1½. So E holds at least 2.",
    )
}

test "a patch has to fit under the orange area, along with the rest of the blue one" {
  expect advice([-2, -2, 0, 1, 0, 0], 0, [(1, Range { low: 1 })])
    == (
      "The orange area at least matches the blue one. What does that say about patch A?",
      "Orange comes to at most 2, so blue can be at most 2. "
        + "Without A, it already comes to at least 1. So A holds at most 1.",
    )
  expect advice([-1, 0, 1, 0, 0, 0], 0, [(2, Range { high: 1 })]).1
    == "Orange comes to at most ½, so blue can be at most 0. Only half of A counts, so A holds nobody."
}

test "a move that loses nobody has to win somebody" {
  expect advice([0, 1, 1, 0, 0, 0], 1, [(2, Range.exactly(0))])
    == (
      "This move won the orange area, and lost nobody. What does that say about patch B?",
      "The move gained something, so orange needs at least ½. "
        + "Without B, it comes to at most 0. Only half of B counts, so B holds at least 1.",
    )
}

test "takings bound a patch from below, and from above" {
  known = [
    (1, Range.exactly(2)),
    (2, Range.exactly(1)),
    (3, Range.exactly(4)),
    (4, Range { low: 3 }),
  ]
  expect advice([0, 1, 2, 2, 1, 2], 5, known).1
    == "Orange comes to exactly 10½. Without F, it comes to at most 8. So F holds at least 3."
  expect advice([0, -1, -2, -2, -1, -2], 5, known + [(5, Range { low: 3 })]).1
    == "Orange comes to exactly 10½. Without F, it already comes to at least 7½. "
      + "So F holds at most 3, which makes it exactly 3."
}

test "a patch that a seller could have had for nothing is empty" {
  stay = Turn { day: 0, seller: :rosa, from: 1, to: 1, rival: 2 }
  reply = Turn { day: 0, seller: :milo, from: 2, to: 2, rival: 1 }
  puzzle = Puzzle.checked(Beach.from_plan("abc."), [stay, reply], [0]) else panic("it was refused")
  step = Step { clue: 1, patch: 0, range: Range.exactly(0) }
  expect nudge(puzzle, step).starts_with("The blue area was there for the taking")
  expect explanation(puzzle, nothing_known(1), step)
    == "Anyone in the blue area would have been worth going for. "
      + "Only half of A counts, so A holds nobody."
}
