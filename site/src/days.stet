// The order of the turns in a log, and the check that a log keeps to it.
import ./turn { Turn, turns_in_day }

spec fn opens_day(log: [Turn], at: Int) -> Bool {
  require 0 <= at < log.size

  at == 0 or log[at - 1].day != log[at].day
}

// The days are numbered from 0, with no gaps. Rosa begins each, from a position in which no earlier
// turn began. After that, the other seller goes on from where the carts were left.
pub spec fn begins_rightly(log: [Turn], at: Int) -> Bool {
  require 0 <= at < log.size

  turn = log[at]
  if not opens_day(log, at) {
    before = log[at - 1]
    return turn.seller != before.seller and turn.from == before.rival and turn.rival == before.to
  }

  turn.seller == :rosa
    and turn.day == (if at == 0 { 0 } else { log[at - 1].day + 1 })
    and every earlier in 0..at {
      log[earlier].from != turn.from or log[earlier].rival != turn.rival
    }
}

// A day ends after its fourth turn, or once both sellers have stayed put, and at no other time.
pub spec fn ends_rightly(log: [Turn], at: Int) -> Bool {
  require 0 <= at < log.size

  is_last = at == log.size - 1 or opens_day(log, at + 1)
  is_last == is_day_over(log, at)
}

spec fn is_day_over(log: [Turn], at: Int) -> Bool {
  require 0 <= at < log.size

  if opens_day(log, at) { return false }
  is_fourth = at >= 3 and log[at - 3].day == log[at].day
  is_fourth or (log[at - 1].to == log[at - 1].from and log[at].to == log[at].from)
}

pub fn is_whole_days(log: [Turn]) -> Bool {
  claim result
    == (log.size > 0
      and every at in 0..log.size { begins_rightly(log, at) and ends_rightly(log, at) })

  var day = -1, morning = 0, is_over = true
  for at, turn in log {
    invariant if at == 0 {
      is_over and day == -1
    } else {
      0 <= morning < at <= morning + 4
        and opens_day(log, morning)
        and (every i in 0..morning { log[i].day < day })
        and (every i in morning..at { log[i].day == day })
        and is_over == is_day_over(log, at - 1)
    }

    invariant every i in 0..at { begins_rightly(log, i) }
    invariant every i in 0..at - 1 { ends_rightly(log, i) }

    if is_over {
      (day, morning) = (day + 1, at)
      is_new = log[..at].all(seen => (seen.from, seen.rival) != (turn.from, turn.rival))
      if turn.day != day or turn.seller != :rosa or not is_new { return false }
    } else if not log[at - 1].leads_to(turn) {
      return false
    }

    is_settled = at > morning and turn.to == turn.from and log[at - 1].to == log[at - 1].from
    is_over = is_settled or at + 1 - morning == turns_in_day
  }

  is_over and not log.is_empty()
}
