// Reads a pump's test history, to find how much it overstated and which tests bound the fault.
import time { Date }
import ./records { PositiveLitres, PumpTest }

// The pump showed this much when it delivered that much.
pub data Overstatement { shown: PositiveLitres, measured: PositiveLitres } where measured < shown

// The part of each shown litre that was never delivered.
pub fn Overstatement.share(self) -> F64 { F64(@shown - @measured) / F64(@shown) }

// An unbroken run of tests that a pump failed by overstating. Any other test clears the pump, since
// one that failed by giving too much wasn't overcharging either.
pub data Fault {
  overstatement: Overstatement,   // the worst of the run
  failed_on: Date,                // the first of the run
  cleared_on: Date?,              // the test before the run
  retested_on: Date?,             // the test after the run
  earlier_fault_ended_on: Date?,  // the test after the pump's previous failure of any kind
}

pub type BadTests = out_of_order(pump: Text) | never_overstated(pump: Text)

BadTests is Shown {
  fn text(self) -> Text {
    match self {
      :out_of_order(pump) => "the tests of pump {pump} have to be listed oldest first"
      :never_overstated(pump) => "pump {pump} hasn't failed a test by showing more than it gave"
    }
  }
}

pub fn overstated(each: PumpTest) -> Bool {
  claim result == (each.result is :failed and each.shown_litres > each.measured_litres)

  each.result is :failed and each.measured_litres < each.shown_litres
}

pub spec fn was_passed_before_a_failure(pass: PumpTest, tests: [PumpTest], pump: Str) -> Bool {
  pass.pump == pump and pass.result is :passed and any failure in tests {
    failure.pump == pump
      and failure.date > pass.date
      and failure.result is :failed
      and failure.shown_litres > failure.measured_litres
  }
}

pub spec fn was_measured(error: Overstatement, tests: [PumpTest], pump: Str) -> Bool {
  any failure in tests {
    failure.pump == pump
      and failure.result is :failed
      and failure.shown_litres == error.shown
      and failure.measured_litres == error.measured
  }
}

// Returns the pump's most recent fault.
pub fn latest_fault(tests: [PumpTest], pump: Str) -> Fault {
  claim if succeeds { was_measured(result.overstatement, tests, pump) }

  // The pump was cleared no earlier than any test that it passed before a failure.
  claim if succeeds {
    every pass in tests {
      if was_passed_before_a_failure(pass, tests, pump) {
        result.cleared_on is some(cleared) and pass.date <= cleared
      }
    }
  }

  history = tests.filter(each => each.pump == pump)

  // Only their order says which of two tests on one day came first, so it has to be reliable.
  if not history.map(each => each.date).is_sorted() { fail BadTests.out_of_order(pump) }

  last = history.find_last_where(overstated) else fail BadTests.never_overstated(pump)
  cleared = history[..last].find_last_where(each => not overstated(each))
  first = if cleared is some(at) { at + 1 } else { 0 }

  // The list is in date order, so a pass that's older than a failure comes before the run.
  prove every i in 0..history.size {
    every j in i..history.size { history[i].date <= history[j].date }
  }

  earlier_failure = history[..first].find_last_where(each => each.result is :failed)
  Fault {
    overstatement: worst_overstatement(history[first..last + 1]),
    failed_on: history[first].date,
    cleared_on: cleared.map(at => history[at].date),
    retested_on: history.get(last + 1)?.date,
    earlier_fault_ended_on: earlier_failure.map(at => history[at + 1].date),
  }
}

// Taking the worst of several failures means that no buyer is refunded too little.
fn worst_overstatement(failures: [PumpTest]) -> Overstatement {
  require not failures.is_empty() and failures.all(overstated)

  claim any each in failures {
    each.shown_litres == result.shown and each.measured_litres == result.measured
  }

  var worst = failures[0]
  for each in failures {
    if is_worse(each, worst) { worst = each }
  }

  Overstatement { shown: worst.shown_litres, measured: worst.measured_litres }
}

// Compares the two tests' ratios of measured to shown litres, without rounding.
fn is_worse(a: PumpTest, b: PumpTest) -> Bool {
  i128(a.measured_litres.units) * b.shown_litres.units
    < i128(b.measured_litres.units) * a.shown_litres.units
}

// The days on which a pump may have been overstating, from the test before a failure to the one
// after it. An end is none if there's no such test.
pub data Doubt { after: Date?, through: Date? }

pub fn Doubt.covers(self, date: Date) -> Bool {
  if @after is some(after) and date <= after { return false }
  date <= (@through else date)
}

pub fn doubts_about(tests: [PumpTest], pump: Str) -> List<Doubt> {
  history = tests.filter(each => each.pump == pump).sorted_by(each => each.date)
  var doubts = List<Doubt>()
  for at, each in history {
    if overstated(each) {
      doubts.push(Doubt { after: history.get(at - 1)?.date, through: history.get(at + 1)?.date })
    }
  }

  doubts
}
