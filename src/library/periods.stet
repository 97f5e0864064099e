// Decides which days' sales are corrected.
import time { Date }
import ./faults { Fault }
import ./onset { Finding }
import ./records { Policy }

pub const first_date = Date { year: 0, month: 1, day: 1 }

// Both days are included. There's no last day until the pump has been retested.
pub data Period { first: Date, last: Date? }

pub fn Period.covers(self, date: Date) -> Bool {
  claim result == (date >= @first and (if @last is some(last) { date <= last } else { true }))

  @first <= date <= (@last else date)
}

pub data NoNextDay { date: Date }

NoNextDay is Shown {
  fn text(self) -> Text { "there's no day after the test on {@date}" }
}

// The day on which the error began, going by the tank and the policy alone.
pub fn estimated_start(finding: Finding, fault: Fault, policy: Policy) -> Date {
  fallback = default_start(fault, policy)
  match finding {
    :weak(_) => fallback
    // If the tank never saw the pump working, a short run of dips mustn't cut the refund short.
    :clear(found) if found.earliest is none and fallback < found.day => fallback
    :clear(found) => found.day
  }
}

// The first day of the policy's default period, whatever tests the pump has passed.
pub fn default_start(fault: Fault, policy: Policy) -> Date {
  spec wanted = time.epoch_day(fault.failed_on) - policy.default_days + 1
  claim time.epoch_day(result) == max(wanted, time.epoch_day(first_date))
  claim result <= fault.failed_on

  // A period that's longer than the calendar covers all of it.
  fault.failed_on.plus_days(1 - policy.default_days) else first_date
}

// No period starts before this day, which is counted from 1970.
pub spec fn earliest_start(fault: Fault) -> Int {
  cleared = fault.cleared_on else return time.epoch_day(first_date)
  time.epoch_day(cleared) + 1
}

// The period starts on this day, which is counted from 1970, or on the fault's given date if that's
// earlier. Either way, it starts after the test that cleared the pump.
pub spec fn Period.starts_from(self, day: Int, fault: Fault) -> Bool {
  wanted = if fault.refund_from is some(given) { min(day, time.epoch_day(given)) } else { day }
  time.epoch_day(@first) == max(wanted, earliest_start(fault))
}

// The period for an error that's taken to have begun on this day. However that day was chosen, the
// period starts after the test that cleared the pump.
pub fn period_from(began: Date, fault: Fault) -> Period {
  claim if fails { fault.cleared_on == Date { year: 9999, month: 12, day: 31 } }
  claim if succeeds { result.last == fault.retested_on }
  claim if succeeds {
    if fault.cleared_on is some(cleared) and began <= cleared {
      result.first > cleared and time.epoch_day(result.first) == time.epoch_day(cleared) + 1
    } else {
      result.first == began
    }
  }

  // No day is skipped between the pump being cleared and the period's start.
  claim if succeeds {
    every date: Date {
      if began <= date and (if fault.cleared_on is some(cleared) { cleared < date } else { true }) {
        result.first <= date
      }
    }
  }

  if fault.cleared_on is some(cleared) and began <= cleared {
    first = cleared.plus_days(1) else fail NoNextDay { date: cleared }
    return Period { first, last: fault.retested_on }
  }

  Period { first: began, last: fault.retested_on }
}
