import ./records { Litres }
import ./helpers/exact { Seller, exact_books }
import ./helpers/findings { evidence_in, onset_in }
import ./helpers/roadhouse { Roadhouse, noisy }
import ./helpers/samples { day }
import ./helpers/tank_changes { with_leak, with_stray_litres }

test "a lost docket and a mistyped dip are set aside" {
  var books = Roadhouse {}.books()
  lost = books.deliveries.remove(2)
  books.dips[100].litres += 9000
  evidence = evidence_in(books)
  expect evidence.set_aside.map(span => span.first) == [lost.date, day(100), day(101)]
  expect onset_in(books)?.day == day(70)
}

test "with exact records, a loss of over 1% of a day's sales and 9 litres is set aside" {
  books = exact_books([Seller { faults: [(40, 61)] }])
  expect evidence_in(with_stray_litres(books, 20, -18)).set_aside.is_empty()
  expect evidence_in(with_stray_litres(books, 20, -20)).set_aside.map(span => span.first)
    == [day(20)]
}

test "with noisy records, a docket that's 500 litres out is set aside" {
  books = with_stray_litres(noisy.books(), 50, each(500, -500))
  expect evidence_in(books).set_aside.map(span => span.first) == [day(50)]
}

test "a steady leak or gain isn't set aside, however large" {
  books = with_leak(exact_books([Seller { faults: [(40, 61)] }], full: 100_000), each(200, -200))
  expect evidence_in(books).set_aside.is_empty()
}

test "a steady leak isn't set aside on the sound days, even if they're the fewer" {
  began = each(12, 20, 30, 50)
  litres: List<Litres> = each([1000], [1000, 1000, 1000, 0, 0])
  tight = exact_books([Seller { faults: [(began, 61)], litres }], full: 100_000)
  books = with_leak(tight, each(25, 40, 200))
  expect evidence_in(books).set_aside.is_empty() and onset_in(books)?.day == day(began)
}

test "a leak that was mended well before the pump was cleared is still set aside" {
  books = exact_books([Seller { faults: [(50, 61)] }], first_dip: -80, full: 200_000)
  expect onset_in(with_leak(books, 30, mended_on: -30))?.day == day(50)
}
