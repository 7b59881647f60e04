// A straight boardwalk, with a patch above each of its five stops.
const parade = Beach.from_plan("..... abcde")

type Stop = Int where 0 <= it < 5

fn moves(turns: [Turn]) -> List<Text> {
  turns.map(turn => "{turn.seller.title} {turn.from}>{turn.to}")
}

test "the carts close in on each other, and the day ends when both stay" {
  turns = play_day(parade, [1, 1, 1, 1, 1], 0, Morning { rosa: 1, milo: 4 }) else panic("torn")
  expect moves(turns) == ["Rosa 1>2", "Milo 4>3", "Rosa 2>2", "Milo 3>2"]
  settled = play_day(parade, [1, 1, 1, 1, 1], 0, Morning { rosa: 1, milo: 2 }) else panic("torn")
  expect moves(settled) == ["Rosa 1>2", "Milo 2>2", "Rosa 2>2"]
}

test "a seller stays put when moving sells only as much" {
  expect best_stop(parade, [4, 0, 0, 0, 4], 1, 4) == 1
}

test "half a sunbather is reason enough to move" {
  expect best_stop(parade, [4, 0, 1, 0, 4], 0, 3) == 1
}

test "there's no day on which a seller is torn between two directions" {
  // Rosa is at the bend, and a step either way would win her the patch that she now shares.
  bend = Beach.from_plan("a.. b.. cde")
  expect play_day(bend, [0, 0, 1, 0], 0, Morning { rosa: 2, milo: 0 }) is none
}

test "every turn that's played is explained by its crowd" (
  crowd: [Count; 5],
  rosa: Stop,
  milo: Stop,
) {
  turns = play_day(parade, crowd, 0, Morning { rosa, milo }) else return
  expect explains(parade, crowd, turns)
  for i in 1..turns.size { expect turns[i - 1].leads_to(turns[i]) }
}

test "a crowd doesn't explain a move that gains nothing, or the wrong takings" {
  turn = Turn { day: 0, seller: :rosa, from: 0, to: 1, rival: 3 }
  expect not turn.is_explained(parade, [4, 0, 0, 0, 4])
  expect Turn { ..turn, takings: 9 }.is_explained(parade, [4, 0, 1, 0, 4])
  expect not Turn { ..turn, takings: 8 }.is_explained(parade, [4, 0, 1, 0, 4])
}
