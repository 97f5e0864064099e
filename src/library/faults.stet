// Reads a pump's test history, to find how much it overstated and which tests bound the fault.
part specs/faults, proofs/faults

import time { Date }
import ./inspections
import ./records { PositiveLitres, PumpTest }

// The pump showed this much when it delivered that much.
pub data Overstatement { shown: PositiveLitres, measured: PositiveLitres } where measured < shown

// The part of each shown litre that was never delivered.
pub fn Overstatement.share(self) -> F64 { F64(@shown - @measured) / F64(@shown) }

// An unbroken run of tests that a pump failed by overstating. Any other test that counts clears the
// pump, since one that failed by giving too much wasn't overcharging either.
pub data Fault {
  worst: Overstatement,           // the largest that any of the run measured
  worst_on: Date,                 // when that was first measured
  failed_on: Date,                // the first of the run
  as_found: Overstatement,        // what that first one measured, before any repair
  refund_from: Date?,             // the date that was given with that first one
  cleared_on: Date?,              // the test before the run
  retested_on: Date?,             // the test after the run
  earlier_fault_ended_on: Date?,  // the test after the pump's previous failure of any kind
}

// What a sale on this day is corrected at. A repair can't have changed the days before it.
pub fn Fault.overstatement_on(self, date: Date) -> Overstatement {
  if date < @failed_on { @as_found } else { @worst }
}

pub type BadTests =
  | out_of_order(pump: Text)
  | never_overstated(pump: Text)
  | late_refund_from(pump: Text, tested_on: Date)
  | misplaced_refund_from(pump: Text, tested_on: Date)

BadTests is Shown {
  fn text(self) -> Text {
    match self {
      :out_of_order(pump) => "the tests of pump {pump} have to be listed oldest first"
      :never_overstated(pump) => "pump {pump} hasn't failed a test by showing more than it gave"
      :late_refund_from(pump, tested_on) =>
        "pump {pump}'s test on {tested_on} has a refund_from that's after that day"
      :misplaced_refund_from(pump, tested_on) =>
        "pump {pump}'s test on {tested_on} has a refund_from, but isn't a fault's first failure"
    }
  }
}

pub fn overstated(each: PumpTest) -> Bool {
  claim result == showed_too_much(each)

  each.result is :failed and each.measured_litres < each.shown_litres
}

// Returns the pump's most recent fault.
pub fn latest_fault(tests: [PumpTest], pump: Str) -> Fault {
  spec own = history_of(tests, pump)
  claim succeeds == (is_acceptable(own) and own.any(each => showed_too_much(each)))
  claim if succeeds { result.is_latest_in(inspections.counted(own)) }
  claim if succeeds {
    was_measured(result.worst, tests, pump) and was_measured(result.as_found, tests, pump)
  }

  // It takes in the days when the pump was known to be faulty.
  claim if succeeds {
    every date: Date {
      if was_known_faulty(own, date) {
        result.failed_on <= date <= (result.retested_on else date)
          and (if result.cleared_on is some(cleared) { cleared < date } else { true })
      }
    }
  }

  // It lasts through the last failure, and takes in no day after the pump was mended.
  claim if succeeds and result.retested_on is some(retested) {
    every each in own {
      if showed_too_much(each) { each.date <= retested }
    }
  }

  claim if succeeds {
    every date: Date {
      if was_known_mended(own, date) { result.retested_on is some(retested) and retested < date }
    }
  }

  // The pump was cleared no earlier than any pass that counts and came before a failure.
  claim if succeeds {
    every at, pass in own {
      if was_passed_before_a_failure(own, at) {
        result.cleared_on is some(cleared) and pass.date <= cleared
      }
    }
  }

  history = counted_tests(tests, pump)
  last = history.find_last_where(overstated) else fail BadTests.never_overstated(pump)
  spec first = start_of_run(history, last)

  // The list is in date order, so a pass that's older than a failure comes before the run.
  prove is_last_run(history, first, last)
  proof run_holds_known_days(own, first, last)
  proof run_is_between_sound_days(own, first, last)
  fault_ending_at(history, last)
}

// Returns all of the pump's faults, oldest first.
pub fn all_faults(tests: [PumpTest], pump: Str) -> List<Fault> {
  spec own = history_of(tests, pump)
  claim succeeds == is_acceptable(own)
  claim if succeeds {
    every fault in result { fault.is_one_in(inspections.counted(own)) }
  }

  // No failure is left out, and each fault is over before the next begins.
  claim if succeeds {
    every each in own {
      if showed_too_much(each) { result.any(fault => fault.lasts_through(each.date)) }
    }
  }

  claim if succeeds {
    every j in 0..result.size {
      every i in 0..j { result[i].ends_before(result[j]) }
    }
  }

  history = counted_tests(tests, pump)
  var found = List<Fault>()
  for at, each in history {
    invariant every fault in found { fault.is_one_in(history) }
    invariant every j in 0..found.size {
      every i in 0..j { found[i].ends_before(found[j]) }
    }

    invariant every fault in found {
      at == history.size or any end in 1..at + 1 {
        not showed_too_much(history[end]) and fault.retested_on == history[end].date
      }
    }

    invariant every i in 0..at {
      if showed_too_much(history[i]) {
        found.any(fault => fault.lasts_through(history[i].date))
          or (at < history.size and every later in i..at + 1 { showed_too_much(history[later]) })
      }
    }

    goes_on = history.get(at + 1) is some(next) and overstated(next)
    if overstated(each) and not goes_on { found.push(fault_ending_at(history, at)) }
  }

  found
}

fn counted_tests(tests: [PumpTest], pump: Str) -> List<PumpTest> {
  spec own = history_of(tests, pump)
  claim succeeds == is_acceptable(own)
  claim if succeeds {
    result == inspections.counted(own) and is_oldest_first(result)
  }

  listed = tests.filter(each => each.pump == pump)

  // Only their order says which of two tests on one day came first, so it has to be reliable.
  if not listed.map(each => each.date).is_sorted() { fail BadTests.out_of_order(pump) }

  counted = inspections.tests_that_count(listed)
  check_given_dates(listed, counted)
  counted
}

// Takes all of one pump's tests, and those of them that count.
fn check_given_dates(listed: [PumpTest], counted: [PumpTest]) {
  for each in listed {
    given = each.refund_from else continue
    if not overstated(each) { fail BadTests.misplaced_refund_from(each.pump, each.date) }
    if given > each.date { fail BadTests.late_refund_from(each.pump, each.date) }
  }

  // Every failure by overstating counts, so this meets all of the dates that are left.
  for at, each in counted {
    if each.refund_from is not none and at > 0 and overstated(counted[at - 1]) {
      fail BadTests.misplaced_refund_from(each.pump, each.date)
    }
  }
}

fn start_of_run(history: [PumpTest], last: Int) -> Int {
  claim 0 <= result <= last and (result == 0 or not showed_too_much(history[result - 1]))
  claim every at in result..last { showed_too_much(history[at]) }

  cleared = history[..last].find_last_where(each => not overstated(each))
  if cleared is some(at) { at + 1 } else { 0 }
}

// Takes the tests that count, and the position of the fault's last failure among them.
fn fault_ending_at(history: [PumpTest], last: Int) -> Fault {
  proved require 0 <= last < history.size and showed_too_much(history[last])

  claim result.is_made_of(history, start_of_run(history, last), last)

  first = start_of_run(history, last)
  earlier_failure = history[..first].find_last_where(each => each.result is :failed)
  worst = worst_failure(history[first..last + 1])
  Fault {
    worst: Overstatement { shown: worst.shown_litres, measured: worst.measured_litres },
    worst_on: worst.date,
    failed_on: history[first].date,
    as_found: Overstatement {
      shown: history[first].shown_litres,
      measured: history[first].measured_litres,
    },
    refund_from: history[first].refund_from,
    cleared_on: history.get(first - 1)?.date,
    retested_on: history.get(last + 1)?.date,
    earlier_fault_ended_on: earlier_failure.map(at => history[at + 1].date),
  }
}

// Taking the worst of several failures means that no buyer since the first is refunded too little.
fn worst_failure(failures: [PumpTest]) -> PumpTest {
  require not failures.is_empty() and failures.all(overstated)

  claim failures.has(result) and overstated(result)
  claim Overstatement { shown: result.shown_litres, measured: result.measured_litres }.is_worst_of(
    failures
  )

  var worst = failures[0]
  for each in failures {
    if is_worse(each, worst) { worst = each }
  }

  worst
}

// Compares the two tests' ratios of measured to shown litres, without rounding.
fn is_worse(a: PumpTest, b: PumpTest) -> Bool {
  i128(a.measured_litres.units) * b.shown_litres.units
    < i128(b.measured_litres.units) * a.shown_litres.units
}
