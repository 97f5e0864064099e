// Whole assessments of tanks that take deliveries, and that leak or whose dips read high.
import ./corrections { Dollars }
import ./records { Litres, Records, Volume }
import ./refunds { assess }
import ./helpers/exact { Seller, exact_books, fortnight }
import ./helpers/findings { evidence_in, onset_of, range_holds }
import ./helpers/quarter { Quarter }
import ./helpers/roadhouse { Roadhouse, Trade }
import ./helpers/samples { day, failed, passed }
import ./helpers/tank_changes { with_dips_reading, with_leak, with_weekly_dips, without_dips }

// The evidence is clear for the first day, and its range holds the day that the error began.
fn expect_refunds(books: Records, first: Int, began: Int, overcharge: Dollars) {
  assessment = assess(books, fortnight, "1")
  found = onset_of(assessment)
  expect found.day == day(first)
  expect range_holds(found, day(began))
  expect assessment.corrections.size == 92 - first and assessment.statement.overcharge == overcharge
}

test "an error that began in a gap is refunded from its first day, despite a leak or high dips" {
  books = each(Quarter {}, Quarter { leak: 10 }, Quarter { percent_read: 102 }).books()
  expect_refunds(books, first: 32, began: 32, overcharge: 3600)
  expect_refunds(without_dips(books, 13, 39), first: 13, began: 32, overcharge: 4740)
  expect_refunds(without_dips(books, 21, 33), first: 21, began: 32, overcharge: 4260)
}

test "at a leaking tank, a gap well before the error leaves the evidence clear" {
  books = Quarter { leak: each(0, 10), days_between_loads: 4 }.books()
  expect_refunds(without_dips(books, 3, 20), first: 32, began: 32, overcharge: 3600)
}

test "at a leaking tank, an error that began on the day of a delivery is dated from that day" {
  books = Quarter { began: 36, measured: 19, leak: each(0, 10), days_between_loads: 7 }.books()
  expect_refunds(books, first: 36, began: 36, overcharge: 5600)
}

test "a lost docket is set aside, despite a leak or high dips" {
  var books = each(Quarter { leak: 10 }, Quarter { percent_read: 102 }).books()
  lost = books.deliveries.remove(each(0, 5, 20, 29))
  expect evidence_in(books).set_aside.map(span => span.first) == [lost.date]
  expect_refunds(books, first: 32, began: 32, overcharge: 3600)
}

test "with exact weekly dips, a leak or high dips never move an error out of its week" {
  (leak, reads_high) = each((20.0, 0.0), (0.0, 0.02), (20.0, 0.02))
  (load, trade) = (each(7000, 14_000), each(Trade {}, Trade { least: 1000, most: 1000 }))
  for began in 9..=69 {
    site = Roadhouse {
      days: 91,
      onset: began,
      share: 0.05,
      leak,
      reads_high,
      trades: [trade],
      load,
    }

    books = Records { ..site.books(u64(began)), tests: [passed(0), failed(91, 19)] }
    finding = evidence_in(with_weekly_dips(books)).finding
    expect finding is :clear(found) and found.day == day((began - 1) / 7 * 7 + 1)
  }
}

// From the first dip, 3% of 300 litres and then of 1,200 looks just like a smaller leak, and an
// error of 2.25% that began when trade rose.
test "if a leak and a rise in trade give two exact answers, the failed test chooses" {
  began = each(2, 30)
  litres = List<Litres>.filled_by(62, on => if on < 30 { 300 } else { 1200 })
  books = with_leak(exact_books([Seller { faults: [(began, 61)], litres }]), each(10, 200))
  expect assess(books, fortnight, "1").period.first == day(began)
}

// The gap gains 4.5 litres in all, which would also be a tiny drift before a smaller error.
test "if a leak and a drift give two exact answers, the failed test chooses" {
  tests = [passed(1), failed(61, 19.9)]
  seller = Seller { faults: [(22, 61)], litres: [3000], measured: 19.9 }
  books = without_dips(with_leak(exact_books([seller], tests, full: 400_000), 0.5), 2, 21)
  expect assess(books, fortnight, "1").period.first == day(2)
}

// Slightly high dips would explain that gain as exactly.
test "a lone delivery doesn't take the blame for the gain in its span" {
  (began, measured, first, leak) =
    each((25, Volume(19.9), 21, Volume(74.2)), (2, Volume(19.4), 2, Volume(0.3)))
  seller = Seller { faults: [(began, 61)], measured }
  tests = [passed(1), failed(61, measured)]
  books = exact_books([seller], tests, full: 400_000, deliveries: [(first, 41_891)])
  leaking = with_leak(books, leak)
  gap = if first < began { without_dips(leaking, first, 29) } else { leaking }
  expect assess(gap, fortnight, "1").period.first == day(first)
}

test "a tank that needs no bias doesn't have its range widened by one" {
  books = exact_books([Seller { faults: [(3, 61)] }], deliveries: [(2, 10_000)])
  finding = evidence_in(books).finding
  expect finding is :clear(found) and found.earliest == day(3) and found.latest == day(3)
}

test "an error isn't dated late because high dips set the first day's delivery aside" {
  books = exact_books([Seller { faults: [(2, 61)] }], deliveries: [(2, 20_000)])
  assessment = assess(with_dips_reading(books, 101), fortnight, "1")
  expect assessment.evidence.set_aside.map(span => span.first) == [day(2)]
  expect assessment.period.first == day(2)
}
