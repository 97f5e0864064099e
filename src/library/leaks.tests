// Whole assessments of tanks that take deliveries, and that leak or whose dips read high.
import ./corrections { Dollars }
import ./exact { fortnight, without_dips }
import ./quarter { Quarter }
import ./records { Records }
import ./refunds { assess }
import ./samples { day }

// The evidence is clear for the first day, and its range holds the day that the error began.
fn expect_refunds(books: Records, first: Int, began: Int, overcharge: Dollars) {
  assessment = assess(books, fortnight, "1")
  :clear(found) = assessment.evidence.finding else panic("the evidence is weak")
  expect found.day == day(first)
  expect (found.earliest else day(first)) <= day(began) <= found.latest
  expect assessment.corrections.size == 92 - first and assessment.statement.overcharge == overcharge
}

test "an error that began in a gap is refunded from its first day, despite a leak or high dips" {
  books = each(Quarter {}, Quarter { leak: 10 }, Quarter { percent_read: 102 }).books()
  expect_refunds(books, first: 32, began: 32, overcharge: 3600)
  expect_refunds(without_dips(books, 13, 39), first: 13, began: 32, overcharge: 4740)
  expect_refunds(without_dips(books, 21, 33), first: 21, began: 32, overcharge: 4260)
}

test "at a leaking tank, a gap well before the error leaves the evidence clear" {
  books = Quarter { leak: each(0, 10), days_between_loads: 4 }.books()
  expect_refunds(without_dips(books, 3, 20), first: 32, began: 32, overcharge: 3600)
}

test "at a leaking tank, an error that began on the day of a delivery is dated from that day" {
  books = Quarter { began: 36, measured: 19, leak: each(0, 10), days_between_loads: 7 }.books()
  expect_refunds(books, first: 36, began: 36, overcharge: 5600)
}

test "a lost docket is set aside, despite a leak or high dips" {
  var books = each(Quarter { leak: 10 }, Quarter { percent_read: 102 }).books()
  lost = books.deliveries.remove(each(0, 5, 20, 29))
  expect assess(books, fortnight, "1").evidence.set_aside.map(span => span.first) == [lost.date]
  expect_refunds(books, first: 32, began: 32, overcharge: 3600)
}
