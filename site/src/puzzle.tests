// There's a patch at each end of a short boardwalk.
const ends = Beach.from_plan(".abc.")

const stay = Turn { day: 0, seller: :rosa, from: 0, to: 0, rival: 2 }

fn is_accepted(log: [Turn], answer: [Count]) -> Bool {
  Puzzle.checked(ends, log, answer) is not none
}

// Each seller stays beside a patch, and has it all.
fn takings(left: Int?, right: Int?) -> List<Turn> {
  [
    Turn { ..stay, takings: left },
    Turn { day: 0, seller: :milo, from: 2, to: 2, rival: 0, takings: right },
  ]
}

test "a log that fixes its crowd is accepted, with that crowd only" {
  expect is_accepted(takings(6, 2), [3, 1])
  expect not is_accepted(takings(6, 2), [3, 2])
}

test "a log that two crowds would explain is refused" {
  expect not is_accepted(takings(6, none), [3, 1])
}

// A day on which both carts stay beside the larger crowd.
fn shared_day(day: Int, sold: Int? = none) -> List<Turn> {
  turn = Turn { day, seller: :rosa, from: 0, to: 0, rival: 0 }
  [Turn { ..turn, takings: sold }, Turn { ..turn, seller: :milo }]
}

test "takings that aren't needed are refused" {
  expect is_accepted(takings(6, 2) + shared_day(1), [3, 1])
  expect not is_accepted(takings(6, 2) + shared_day(1, sold: 4), [3, 1])
}

test "a log in which a seller goes twice, or a cart jumps, is refused" {
  expect not is_accepted([stay] + takings(6, 2), [3, 1])
  expect not is_accepted(takings(6, 2) + [Turn { ..stay, from: 1, to: 1 }], [3, 1])
}

test "a day that Milo begins is refused" {
  expect not is_accepted(takings(6, 2).reversed(), [3, 1])
}

test "a day that's cut short, or goes on after both have stayed put, is refused" {
  expect not is_accepted(takings(6, 2) + shared_day(1)[..1], [3, 1])
  expect not is_accepted(takings(6, 2) + [stay], [3, 1])
}

test "a day on which the carts keep moving has just four turns" {
  day = [
    Turn { day: 1, seller: :rosa, from: 2, to: 1, rival: 2 },
    Turn { day: 1, seller: :milo, from: 2, to: 1, rival: 1 },
    Turn { day: 1, seller: :rosa, from: 1, to: 0, rival: 1 },
    Turn { day: 1, seller: :milo, from: 1, to: 0, rival: 0 },
    Turn { day: 1, seller: :rosa, from: 0, to: 0, rival: 0 },
  ]
  expect [3, 4, 5].map(turns => is_accepted(takings(6, 2) + day[..turns], [3, 1]))
    == [false, true, false]
}

// The page lists the days from the first, and reads the last turn to see how many there are.
test "a log with no days, a gap in its days or the same morning twice is refused" {
  expect Puzzle.checked(Beach.from_plan("abc"), [], []) is none
  day = each(-1, 1)
  expect not is_accepted(takings(6, 2).map(turn => Turn { ..turn, day }), [3, 1])
  expect not is_accepted(takings(6, 2) + shared_day(2), [3, 1])
  expect not is_accepted(takings(6, 2) + shared_day(1) + shared_day(2), [3, 1])
}

test "a day on which a seller is torn between two directions is refused" {
  // From the bend, a step either way is as near to the only patch.
  bend = Beach.from_plan("a. bc")
  apart = takings(3, none)
  torn = [
    Turn { day: 1, seller: :rosa, from: 1, to: 2, rival: 0 },
    Turn { day: 1, seller: :milo, from: 0, to: 0, rival: 2 },
    Turn { day: 1, seller: :rosa, from: 2, to: 2, rival: 0 },
  ]
  expect explains(bend, [3], apart + torn) and is_whole_days(apart + torn)
  expect Puzzle.checked(bend, apart, [3]) is not none
  expect Puzzle.checked(bend, apart + torn, [3]) is none
}
