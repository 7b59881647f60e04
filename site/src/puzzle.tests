// There's a patch at each end of a short boardwalk.
const ends = Beach.from_plan(".abc.")

const stay = Turn { day: 0, seller: :rosa, from: 0, to: 0, rival: 2 }

fn is_accepted(log: [Turn], answer: [Count]) -> Bool {
  Puzzle.checked(ends, log, answer) is not none
}

// Each seller stays beside a patch, and has it all.
fn takings(left: Int?, right: Int?) -> List<Turn> {
  [
    Turn { ..stay, takings: left },
    Turn { day: 0, seller: :milo, from: 2, to: 2, rival: 0, takings: right },
  ]
}

test "a log that fixes its crowd is accepted, with that crowd only" {
  expect is_accepted(takings(6, 2), [3, 1])
  expect not is_accepted(takings(6, 2), [3, 2])
}

test "a log that two crowds would explain is refused" {
  expect not is_accepted(takings(6, none), [3, 1])
}

test "takings that aren't needed are refused" {
  again = Turn { ..stay, day: 1, takings: 6 }
  expect is_accepted(takings(6, 2) + [Turn { ..again, takings: none }], [3, 1])
  expect not is_accepted(takings(6, 2) + [again], [3, 1])
}

test "a log in which a seller goes twice, or a cart jumps, is refused" {
  expect not is_accepted([stay] + takings(6, 2), [3, 1])
  expect not is_accepted(takings(6, 2) + [Turn { ..stay, from: 1, to: 1 }], [3, 1])
}
