// Whole assessments of pumps that are tested several times in a day. Day 20 is 20 January, and day
// 61 is 2 March.
import ./periods { Period }
import ./records { PositiveLitres, PumpTest, Records }
import ./refunds { Assessment, assess }
import ./helpers/exact { Seller, exact_books, fortnight, runs }
import ./helpers/samples { day, failed, passed }

// Both pumps passed on day 1, and have had these tests since.
fn books_of(sellers: [Seller], tests: [PumpTest], last_dip: Int = 61) -> Records {
  exact_books(sellers, [passed(1), passed(1, "2")] + tests, full: 200_000, last_dip: last_dip)
}

fn assess_six_weeks(tests: [PumpTest], last_dip: Int = 61) -> Assessment {
  assess(books_of([Seller { faults: [(20, last_dip)] }], tests, last_dip), fortnight, "1")
}

test "a run that passes before the failure, or a repair that overshoots, costs the buyers nothing" {
  measures: List<PositiveLitres> = each([20, 19.4, 20], [19.4, 20.4, 19.8, 20])
  assessment = assess_six_weeks(runs(61, measures))
  expect assessment.fault.cleared_on == day(1)
  expect assessment.evidence.finding is :clear(found) and found.day == day(20)
  expect assessment.corrections.size == 42 and assessment.statement.overcharge == 2520
}

test "a retest doesn't end the fault if the pump overstates again that day" {
  assessment = assess_six_weeks(runs(61, [19.4]) + runs(66, [20, 19.4, 20]), 71)
  expect assessment.fault.failed_on == day(61)
  expect assessment.period == Period { first: day(20), last: day(66) }
  expect assessment.corrections.size == 47 and assessment.statement.overcharge == 2820
}

test "a pump that's found giving too much is cleared, even if the fitter leaves it overstating" {
  books = books_of([Seller { faults: [(20, 61)], measured: 20.4 }], runs(61, [20.4, 19.4, 20]))
  assessment = assess(books, fortnight, "1")
  expect assessment.fault.cleared_on == day(61) and assessment.statement.overcharge == 0
}

test "a run that another pump passes before it fails doesn't make its error this one's" {
  sellers = [Seller { faults: [(40, 61)] }, Seller { pump: "2", faults: [(20, 61)] }]
  books = books_of(sellers, runs(61, [19.4, 20]) + runs(61, [20, 19.4, 20], "2"))
  assessment = assess(books, fortnight, "1")
  expect assessment.evidence.finding == :weak(:other_suspect)
  expect assessment.period == Period { first: day(48), last: day(61) }
  expect assessment.corrections.size == 14 and assessment.statement.overcharge == 840
}

// What a run measures for 20 litres. A pump can fail for something other than its measure.
table Outcome  | measured: PositiveLitres {
  passes       | 20
  short        | 19.4
  a_bit_short  | 19.8
  generous     | 20.4
  fails_anyway | 20
}

type Wait = Int where 0 <= it <= 2
data Run { weeks_later: Wait, is_ours: Bool, outcome: Outcome }
type Runs = List<Run> where it.size <= 10

// The drawn runs begin on day 40, and pump 1 overstates from day 20 and is found out at last.
fn books_with(drawn: [Run]) -> Records {
  var tests = List<PumpTest>(), on = 40
  for run in drawn {
    on += 7 * run.weeks_later
    pump = if run.is_ours { "1" } else { "2" }
    tests.push(
      if run.outcome is :passes { passed(on, pump) } else { failed(on, run.outcome.measured, pump) }
    )
  }

  if not tests.any(each => each.pump == "1" and each.measured_litres < 20) {
    tests.push(failed(on))
  }

  books_of([Seller { faults: [(20, 70)] }, Seller { pump: "2", faults: [] }], tests, 70)
}

fn with_test(take books: Records, at: Int, added: PumpTest) -> Records {
  books.tests.insert(at, added)
  books
}

test "a passing run that's added before a failing one that day changes nothing" (drawn: Runs) {
  books = books_with(drawn)
  without = assess(books, fortnight, "1")
  for at, each in books.tests {
    for later in books.tests[at..] {
      if later.result is :failed and later.date == each.date {
        pass = PumpTest { ..later, result: :passed, measured_litres: 20 }
        expect assess(with_test(books, at, pass), fortnight, "1") == without
      }
    }
  }
}

test "a repair that overshoots changes nothing, if the pump overstates again that day" (
  drawn: Runs,
) {
  books = books_with(drawn)
  without = assess(books, fortnight, "1")
  for at, each in books.tests {
    before = books.tests[..at].last_where(other => other.pump == each.pump) else continue
    if before.measured_litres < 20 and each.measured_litres < 20 {
      overshoot = PumpTest { ..each, measured_litres: 20.4 }
      expect assess(with_test(books, at, overshoot), fortnight, "1") == without
    }
  }
}

test "however a fault goes on, the refunds from before its first failure stay as they were" (
  drawn: Runs,
) {
  books = books_with(drawn)
  whole = assess(books, fortnight, "1")
  failed_on = whole.fault.failed_on
  for at, each in books.tests {
    if each.pump != "1" or each.measured_litres >= 20 or each.date < failed_on { continue }
    theirs = books.tests[at..].filter(later => later.pump == "2")
    so_far = assess(Records { ..books, tests: books.tests[..at + 1] + theirs }, fortnight, "1")
    expect so_far.corrections.filter(earlier => earlier.sale.date < failed_on)
      == whole.corrections.filter(earlier => earlier.sale.date < failed_on)
  }
}
