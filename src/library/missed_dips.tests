// Whole assessments of records with missed dips. Day 31 is 31 January, and day 40 is 9 February.
import ./exact { Seller, exact_books, fortnight, usual_tests, without_dips }
import ./onset { Onset }
import ./periods { Period }
import ./records { Records }
import ./refunds { Assessment, assess }
import ./samples { day, failed, passed }

fn faulty_from(began: Int) -> Records { exact_books([Seller { faults: [(began, 61)] }]) }

fn onset_of(assessment: Assessment) -> Onset {
  :clear(found) = assessment.evidence.finding else panic("the evidence is weak")
  found
}

fn could_be(found: Onset, on: Int) -> Bool {
  (found.earliest else day(on)) <= day(on) <= found.latest
}

test "an error that began on any day of a gap is refunded from the gap's first day" {
  began = each(31..=44)
  assessment = assess(without_dips(faulty_from(began), 31, 43), fortnight, "1")
  expect assessment.corrections.size == 31 and assessment.statement.overcharge == 1860
  found = onset_of(assessment)
  expect found.day == day(31) and could_be(found, began)
}

test "an error that began on the Monday after a missed weekend is refunded from the Saturday" {
  assessment = assess(without_dips(faulty_from(33), 31, 32), fortnight, "1")
  expect assessment.statement.overcharge == 1860
  found = onset_of(assessment)
  expect found.day == day(31) and could_be(found, 33)
}

test "an error that began after the gap isn't moved back" {
  assessment = assess(without_dips(faulty_from(45), 31, 43), fortnight, "1")
  expect assessment.corrections.size == 17 and assessment.statement.overcharge == 1020
  expect onset_of(assessment).day == day(45)
}

test "with no dip missed, the refund starts on the day itself" {
  assessment = assess(faulty_from(40), fortnight, "1")
  expect assessment.corrections.size == 22 and assessment.statement.overcharge == 1320
  expect onset_of(assessment).day == day(40)
}

test "a test that was passed in the gap still limits the refund" {
  var books = without_dips(faulty_from(40), 31, 43)
  books.tests.insert(1, passed(35))
  assessment = assess(books, fortnight, "1")
  expect assessment.period == Period { first: day(36), last: day(61) }
  expect assessment.corrections.size == 26 and assessment.statement.overcharge == 1560
}

test "an error that began in a gap that also ended an earlier fault is refunded from the repair" {
  tests = [failed(10), passed(12), failed(61), passed(61)]
  books = exact_books([Seller { faults: [(2, 12), (16, 61)] }], tests)
  expect assess(without_dips(books, 11, 20), fortnight, "1").period.first == day(13)
}

test "an error that began in a gap that was left out is refunded, though an idle day follows" {
  tests = usual_tests() + [passed(30, "2"), failed(32, pump: "2"), passed(32, "2")]
  var litres = List<records.Litres>.filled(62, 1000)
  litres[45] = 0
  sellers = [Seller { faults: [(40, 61)], litres }, Seller { pump: "2", faults: [(31, 32)] }]
  books = without_dips(exact_books(sellers, tests, full: 200_000), 31, 43)
  expect assess(books, fortnight, "1").period.first == day(31)
}
