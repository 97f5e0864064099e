// Whole assessments of pumps that are tested several times in a day. Day 20 is 20 January, and day
// 61 is 2 March.
import ./exact { Seller, exact_books, fortnight, runs }
import ./periods { Period }
import ./records { PositiveLitres, PumpTest, Records }
import ./refunds { Assessment, assess }
import ./samples { day, passed }

// Both pumps passed on day 1, and have had these tests since.
fn books_of(sellers: [Seller], tests: [PumpTest], last_dip: Int = 61) -> Records {
  exact_books(sellers, [passed(1), passed(1, "2")] + tests, full: 200_000, last_dip: last_dip)
}

fn assess_six_weeks(tests: [PumpTest], last_dip: Int = 61) -> Assessment {
  assess(books_of([Seller { faults: [(20, last_dip)] }], tests, last_dip), fortnight, "1")
}

test "a run that passes before the failure, or a repair that overshoots, costs the buyers nothing" {
  measures: List<PositiveLitres> = each([20, 19.4, 20], [19.4, 20.4, 19.8, 20])
  assessment = assess_six_weeks(runs(61, measures))
  expect assessment.fault.cleared_on == day(1)
  expect assessment.evidence.finding is :clear(found) and found.day == day(20)
  expect assessment.corrections.size == 42 and assessment.statement.overcharge == 2520
}

test "a retest doesn't end the fault if the pump overstates again that day" {
  assessment = assess_six_weeks(runs(61, [19.4]) + runs(66, [20, 19.4, 20]), 71)
  expect assessment.fault.failed_on == day(61)
  expect assessment.period == Period { first: day(20), last: day(66) }
  expect assessment.corrections.size == 47 and assessment.statement.overcharge == 2820
}

test "a pump that's found giving too much is cleared, even if the fitter leaves it overstating" {
  books = books_of([Seller { faults: [(20, 61)], measured: 20.4 }], runs(61, [20.4, 19.4, 20]))
  assessment = assess(books, fortnight, "1")
  expect assessment.fault.cleared_on == day(61) and assessment.statement.overcharge == 0
}

test "a run that another pump passes before it fails doesn't make its error this one's" {
  sellers = [Seller { faults: [(40, 61)] }, Seller { pump: "2", faults: [(20, 61)] }]
  books = books_of(sellers, runs(61, [19.4, 20]) + runs(61, [20, 19.4, 20], "2"))
  assessment = assess(books, fortnight, "1")
  expect assessment.evidence.finding == :weak(:other_suspect)
  expect assessment.period == Period { first: day(48), last: day(61) }
  expect assessment.corrections.size == 14 and assessment.statement.overcharge == 840
}
