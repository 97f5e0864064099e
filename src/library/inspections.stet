// Says which of a pump's tests count. An inspector makes several runs, and a fitter may need
// several tries, so a test can be overruled by a later one on the same day.
import ./faults { is_oldest_first, overstated, showed_too_much }
import ./records { PumpTest }

// A pass doesn't count if the pump fails later that day. Nor does any test that would end a fault,
// if the pump overstates again later that day.
pub spec fn counts(history: [PumpTest], at: Int) -> Bool {
  each = history.get(at) else return false
  if each.result is :passed { return not fails_later_that_day(history, at) }
  showed_too_much(each)
    or not (follows_a_fault(history, at) and overstates_later_that_day(history, at))
}

pub spec fn fails_later_that_day(history: [PumpTest], at: Int) -> Bool {
  0 <= at and any later in at + 1..history.size {
    history[later].date == history[at].date and history[later].result is :failed
  }
}

pub spec fn overstates_later_that_day(history: [PumpTest], at: Int) -> Bool {
  0 <= at and any later in at + 1..history.size {
    history[later].date == history[at].date and showed_too_much(history[later])
  }
}

// The pump overstated earlier on this test's day, or in its last test before that day.
pub spec fn follows_a_fault(history: [PumpTest], at: Int) -> Bool {
  at < history.size and any earlier in 0..at {
    showed_too_much(history[earlier])
      and every between in earlier + 1..at { history[between].date == history[at].date }
  }
}

// The positions of the tests that count, among those before `end`.
pub spec fn counted_before(history: [PumpTest], end: Int) -> [Int] {
  decreases end
  claim every at in result { 0 <= at < end and counts(history, at) }
  claim every at in 0..end {
    if counts(history, at) { result.has(at) }
  }

  claim every j in 0..result.size {
    every i in 0..j { result[i] < result[j] }
  }

  if end <= 0 { return [] }
  before = counted_before(history, end - 1)
  if counts(history, end - 1) { before + [end - 1] } else { before }
}

pub spec fn counted(history: [PumpTest]) -> [PumpTest] {
  counted_before(history, history.size).map(at => history[at])
}

// Every day on which the pump was tested has a test that counts, since its last one does.
pub proof fn each_day_has_one(history: [PumpTest], at: Int) {
  require 0 <= at < history.size
  decreases history.size - at

  claim counted(history).any(each => each.date == history[at].date)

  if not counts(history, at) {
    later = history[at + 1..].find_where(each => each.date == history[at].date) else never
    each_day_has_one(history, at + 1 + later)
  }
}

// Takes one pump's tests.
pub fn tests_that_count(history: [PumpTest]) -> List<PumpTest> {
  proved require is_oldest_first(history)

  claim result == counted(history) and is_oldest_first(result)

  var kept = List<PumpTest>()
  for at, each in history {
    invariant kept == counted_before(history, at).map(place => history[place])
    invariant if at < history.size and kept.last() is some(last) and showed_too_much(last) {
      follows_a_fault(history, at)
    }

    invariant if follows_a_fault(history, at) and overstates_later_that_day(history, at) {
      kept.last() is some(last) and showed_too_much(last)
    }

    later_that_day = history[at + 1..history.partition_point(other => other.date <= each.date)]
    prove later_that_day.any(later => later.result is :failed) == fails_later_that_day(history, at)
    prove later_that_day.any(overstated) == overstates_later_that_day(history, at)
    if each.result is :passed and later_that_day.any(later => later.result is :failed) { continue }
    ends_a_fault = kept.last() is some(last) and overstated(last) and not overstated(each)
    if ends_a_fault and later_that_day.any(overstated) { continue }
    kept.push(each)
  }

  kept
}
