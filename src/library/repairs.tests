// Whole assessments of a pump that a repair makes worse. Day 20 is 20 January, and day 61 is 2
// March.
import ./corrections { Dollars }
import ./records { Litres }
import ./refunds { assess }
import ./helpers/exact { Seller, exact_books, fortnight, runs }
import ./helpers/samples { passed }

fn refunds_of(count: Int, refund: Dollars) -> List<Dollars> { List.filled(count, refund) }

test "a bad repair on the day of the failure isn't charged back to earlier days" {
  tests = [passed(1), passed(1, "2")] + runs(61, [19.8, 19.4, 20])
  books = exact_books([Seller { faults: [(20, 61)], measured: 19.8 }], tests, full: 200_000)
  assessment = assess(books, fortnight, "1")
  expect assessment.statement.overcharge == 880
  expect assessment.corrections.map(each => each.refund) == refunds_of(41, 20) + refunds_of(1, 60)
}

test "a worse failure on a later day applies from the day of the first" {
  until_repair = List<Litres>.filled_by(67, on => if on <= 61 { 1000 } else { 0 })
  sellers = [
    Seller { faults: [(20, 61)], litres: until_repair, measured: 19.8 },
    Seller { faults: [(62, 66)], litres: until_repair.map(litres => 1000 - litres) },
  ]

  tests = [passed(1), passed(1, "2")] + runs(61, [19.8]) + runs(66, [19.4, 20])
  assessment = assess(exact_books(sellers, tests, full: 200_000, last_dip: 66), fortnight, "1")
  expect assessment.statement.overcharge == 1180
  expect assessment.corrections.map(each => each.refund) == refunds_of(41, 20) + refunds_of(6, 60)
}
