// The terms that claims about faults are written in. They never run. Some look like the code that
// they check, and are kept apart from it so that one slip can't change both.
part of faults

pub spec fn showed_too_much(each: PumpTest) -> Bool {
  each.result is :failed and each.shown_litres > each.measured_litres
}

// The pump passed this test, failed no later one that day, and overstated on a later day.
pub spec fn was_passed_before_a_failure(history: [PumpTest], at: Int) -> Bool {
  pass = history.get(at) else return false
  pass.result is :passed
    and not inspections.fails_later_that_day(history, at)
    and history.any(failure => failure.date > pass.date and showed_too_much(failure))
}

pub spec fn was_measured(error: Overstatement, tests: [PumpTest], pump: Str) -> Bool {
  any failure in tests {
    failure.pump == pump
      and failure.result is :failed
      and failure.shown_litres == error.shown
      and failure.measured_litres == error.measured
  }
}

// The pump's tests, in the order that they're listed.
pub spec fn history_of(tests: [PumpTest], pump: Str) -> [PumpTest] {
  tests.filter(each => each.pump == pump)
}

pub spec fn is_oldest_first(history: [PumpTest]) -> Bool {
  every i in 0..history.size {
    every j in i..history.size { history[i].date <= history[j].date }
  }
}

// A date to refund from is given only with a failure by overstating, and is no later than its day.
// That failure doesn't come straight after another, among the tests that count.
pub spec fn has_dates_in_place(history: [PumpTest]) -> Bool {
  counted = inspections.counted(history)
  (every each in history {
    if each.refund_from is some(given) { showed_too_much(each) and given <= each.date }
  })
    and every at in 1..counted.size {
      if showed_too_much(counted[at - 1]) { counted[at].refund_from is none }
    }
}

pub spec fn is_acceptable(history: [PumpTest]) -> Bool {
  is_oldest_first(history) and has_dates_in_place(history)
}

// The tests from `first` through `last` all showed too much. The one before them didn't, and nor
// did any later one.
pub spec fn is_last_run(history: [PumpTest], first: Int, last: Int) -> Bool {
  0 <= first <= last < history.size
    and (first == 0 or not showed_too_much(history[first - 1]))
    and every at in first..history.size { showed_too_much(history[at]) == (at <= last) }
}

// The test gave at least as much for each litre shown as this overstatement does.
pub spec fn Overstatement.is_as_bad_as(self, each: PumpTest) -> Bool {
  @measured.units * each.shown_litres.units <= each.measured_litres.units * @shown.units
}

pub spec fn Overstatement.is_worst_of(self, run: [PumpTest]) -> Bool {
  run.any(each => each.shown_litres == @shown and each.measured_litres == @measured)
    and every each in run { @is_as_bad_as(each) }
}

// This is the date of the test after the last failure of any kind before `first`, if there was one.
pub spec fn ends_earlier_fault(ended_on: Date?, history: [PumpTest], first: Int) -> Bool {
  ended = ended_on else return history[..first].all(each => each.result is :passed)
  any at in 0..first {
    history[at].result is :failed
      and history.get(at + 1)?.date == ended
      and every later in at + 1..first { history[later].result is :passed }
  }
}

// The fault's dates and figures are those of the failures from `first` through `last`.
pub spec fn Fault.is_made_of(self, history: [PumpTest], first: Int, last: Int) -> Bool {
  0 <= first <= last < history.size
    and @failed_on == history[first].date
    and @as_found.shown == history[first].shown_litres
    and @as_found.measured == history[first].measured_litres
    and @refund_from == history[first].refund_from
    and @cleared_on == history.get(first - 1)?.date
    and @retested_on == history.get(last + 1)?.date
    and @worst.is_worst_of(history[first..last + 1])
    and history[first..last + 1].any(
      each => each.date == @worst_on
        and each.shown_litres == @worst.shown
        and each.measured_litres == @worst.measured
    )
    and ends_earlier_fault(@earlier_fault_ended_on, history, first)
}

pub spec fn Fault.is_latest_in(self, history: [PumpTest]) -> Bool {
  any first in 0..history.size {
    any last in first..history.size {
      is_last_run(history, first, last) and @is_made_of(history, first, last)
    }
  }
}

// The tests from `first` through `last` all showed too much, and those on either side didn't.
pub spec fn is_run(history: [PumpTest], first: Int, last: Int) -> Bool {
  0 <= first <= last < history.size
    and (first == 0 or not showed_too_much(history[first - 1]))
    and (last + 1 == history.size or not showed_too_much(history[last + 1]))
    and every at in first..last + 1 { showed_too_much(history[at]) }
}

pub spec fn Fault.is_one_in(self, history: [PumpTest]) -> Bool {
  any first in 0..history.size {
    any last in first..history.size {
      is_run(history, first, last) and @is_made_of(history, first, last)
    }
  }
}

// The day is from the fault's first failure through its retest.
pub spec fn Fault.lasts_through(self, date: Date) -> Bool {
  @failed_on <= date <= (@retested_on else date)
}

pub spec fn Fault.ends_before(self, later: Fault) -> Bool {
  @retested_on is some(retested) and later.cleared_on is some(cleared) and retested <= cleared
}

// The pump's last failure was on or before this day, and no other test came between the two. One on
// the day itself may have come after the sale, unless it's listed before the failure. Even then, a
// pass is no sign that the pump was sound.
pub spec fn was_known_faulty(history: [PumpTest], date: Date) -> Bool {
  any at in 0..history.size {
    showed_too_much(history[at])
      and history[at].date <= date
      and history[..at].all(
        each => showed_too_much(each) or each.result is :passed or each.date < date
      )
      and history[at + 1..].all(each => not showed_too_much(each) and each.date >= date)
  }
}

// Before this day, the pump was tested on a later day than any on which it showed too much.
pub spec fn was_known_mended(history: [PumpTest], date: Date) -> Bool {
  any retest in history {
    retest.date < date and history.all(each => not showed_too_much(each) or each.date < retest.date)
  }
}
