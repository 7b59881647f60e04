// The patches are (1, 0), (2, 0), (1, 1) and (2, 1).
const bend = Beach.from_plan("a.. b.. cde")

fn summary(turn: Turn) -> List<(Fact, List<Weight>, Int)> {
  rows_of(bend, [turn]).map(row => (row.fact, row.scale.weights, row.scale.least))
}

test "a move has to beat staying, and at least match the other direction" {
  // Against Milo at (2, 2), Rosa's shares are 2 1 1 0 at (0, 0), 2 0 2 0 at (0, 1) and 1 0 1 0 at
  // (0, 2).
  turn = Turn { day: 0, seller: :rosa, from: 1, to: 0, rival: 4 }
  expect summary(turn) == [(:declined(1), [0, 1, -1, 0], 1), (:declined(2), [1, 1, 0, 0], 0)]
}

test "staying put only has to match a move, and there's one move at the boardwalk's end" {
  turn = Turn { day: 0, seller: :rosa, from: 0, to: 0, rival: 4 }
  expect summary(turn) == [(:declined(1), [0, 1, -1, 0], 0)]
}

test "takings are one row, and bound the seller's customers from both sides" {
  turn = Turn { day: 0, seller: :rosa, from: 0, to: 0, rival: 4, takings: 7 }
  expect summary(turn)[1..] == [(:takings, [2, 1, 1, 0], 7)]
  expect rows_of(bend, [turn])[1].bounds()
    == [Scale { weights: [2, 1, 1, 0], least: 7 }, Scale { weights: [-2, -1, -1, 0], least: -7 }]
}

type Stop = Int where 0 <= it < 5
type Step = Int where -1 <= it <= 1
type Takings = Int where 0 <= it <= 12

test "a crowd satisfies a turn's rows just when it explains the turn" (
  crowd: [Count; 4],
  from: Stop,
  step: Step,
  rival: Stop,
  takings: Takings?,
) {
  turn = Turn { day: 0, seller: :milo, from, to: (from + step).clamp(0, 4), rival, takings }
  fits = scales_of(rows_of(bend, [turn])).all(scale => scale.slack(all_known(crowd)) >= 0)
  expect fits == turn.is_explained(bend, crowd)
}
