// Whole assessments of tanks whose dips all read a little high, as they do from a wrong chart.
import ./exact { Seller, exact_books, fortnight, runs, with_delivery }
import ./records { Records, Volume }
import ./refunds { assess }
import ./samples { day, passed }

// Each dip reads this many percent above the true level, to the nearest 10 litres.
fn reading_high(take books: Records, percent: Int) -> Records {
  for edit dip in books.dips {
    dip.litres = Volume((dip.litres.units * (100 + percent) + 500_000) / 1_000_000 * 10)
  }

  books
}

test "dips that read 2% high still give the day" {
  tests = [passed(1), passed(1, "2")] + runs(61, [19.4, 20])
  seller = Seller { faults: [(20, 61)], litres: [800, 1200] }

  // The tank starts with 20,000 litres, but can't go below none until its deliveries are added.
  var books = exact_books([seller], tests, full: 80_000)
  for on in [14, 29, 44, 60] { books = with_delivery(books, on, 15_000) }
  for edit dip in books.dips { dip.litres -= 60_000 }
  books = reading_high(books, 2)
  expect books.dips[..4].map(dip => dip.litres) == [20_400, 19_580, 18_360, 17_540]
  expect books.dips.last()?.litres == 21_690

  assessment = assess(books, fortnight, "1")
  expect assessment.evidence.finding is :clear(found) and found.day == day(20)
  expect assessment.corrections.size == 42 and assessment.statement.overcharge == 2520
}
