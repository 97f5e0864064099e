// Whole assessments of pump 1 when pump 2 draws from the same tank. Day 40 is 9 February.
import ./periods { Period }
import ./records { PumpTest, Records }
import ./refunds { assess }
import ./helpers/exact { Seller, exact_books, fortnight, usual_tests }
import ./helpers/findings { evidence_in }
import ./helpers/samples { day, failed, passed, sale }
import ./helpers/tank_changes { without_dips }

// The records begin on 1 December, and pump 1's error on 9 February.
fn beside(other: Seller, its_tests: [PumpTest]) -> Records {
  exact_books([Seller { faults: [(40, 61)] }, other], usual_tests() + its_tests, -30, 200_000)
}

test "when both pumps fail, the other pump is the reason for the default period" {
  books = beside(Seller { pump: "2", faults: [(51, 61)] }, usual_tests("2"))
  assessment = assess(books, fortnight, "1")
  expect assessment.period == Period { first: day(48), last: day(61) }
  expect assessment.corrections.size == 14 and assessment.statement.overcharge == 840
  expect assessment.evidence.finding == :weak(:other_suspect)
}

test "a sound pump on the same tank leaves the evidence clear" {
  books = beside(Seller { pump: "2", faults: [] }, [passed(1, "2"), passed(61, "2")])
  assessment = assess(books, fortnight, "1")
  expect assessment.evidence.finding is :clear(found) and found.day == day(40)
  expect assessment.statement.overcharge == 1320
}

test "the day that a pump stopped giving too much isn't taken for the start of this one's error" {
  generous = Seller { pump: "2", faults: [(30, 50)], measured: 20.6 }
  books = beside(generous, [passed(29, "2"), failed(50, 20.6, "2"), passed(50, "2")])
  assessment = assess(books, fortnight, "1")
  expect assessment.period.first == day(30) and assessment.statement.overcharge == 1920
}

test "a pump that gave too much is the reason when it cancels this one's gain" {
  generous = Seller { pump: "2", faults: [(40, 61)], measured: 20.6 }
  books = beside(generous, [passed(1, "2"), failed(61, 20.6, "2")])
  expect evidence_in(books).finding == :weak(:other_suspect)
}

test "a pump that measured true hides nothing, whatever else it failed for" {
  books = beside(Seller { pump: "2", faults: [] }, [passed(1, "2"), failed(61, 20, "2")])
  expect assess(books, fortnight, "1").period.first == day(40)
}

test "a faulty pump that rang up no fuel hides nothing" {
  var books = beside(Seller { pump: "2", faults: [], litres: [0] }, usual_tests("2"))
  for on in 2..=61 { books.sales.push(sale(on, 0, pump: "2")) }
  assessment = assess(books, fortnight, "1")
  expect assessment.evidence.finding is :clear(found) and found.day == day(40)
  expect assessment.statement.overcharge == 1320
}

test "another pump is the reason if it left too few dips, even from before this one was cleared" {
  tests = [failed(56, pump: "2"), passed(56, "2"), passed(56), failed(61)]
  sellers = [Seller { faults: [(58, 61)] }, Seller { pump: "2", faults: [(2, 56)] }]
  books = exact_books(sellers, tests, full: 200_000)
  expect evidence_in(books).finding == :weak(:other_suspect)
}

type Day = Int where 1 <= it <= 55
type Length = Int where 1 <= it <= 6

test "weak evidence is put down to another pump just when it hid a day between this one's tests" (
  began: Day,
  cleared: Day?,
  other_passed: Day,
  other_fails_after: Length,
  gap_first: Day,
  gap_length: Length,
) {
  // Pump 1 fails on day 55, which is always dipped, and pump 2 may fail before or after that.
  other_failed = other_passed + other_fails_after
  var tests: List<PumpTest> = [
    passed(other_passed, "2"),
    failed(other_failed, pump: "2"),
    passed(other_failed, "2"),
  ]
  if cleared is some(on) { tests.push(passed(on)) }
  tests.push(failed(55))
  sellers = [
    Seller { faults: [(began, 61)] },
    Seller { pump: "2", faults: [(other_failed, other_failed)] },
  ]

  next_dip = min(gap_first + gap_length, 55)
  books = without_dips(exact_books(sellers, tests, -30, 200_000), gap_first, next_dip - 1)
  :weak(reason) = evidence_in(books).finding else return

  // One doubtful day in a gap hides all of it.
  var first_hidden = other_passed + 1, last_hidden = other_failed
  if gap_first <= first_hidden <= next_dip { first_hidden = gap_first }
  if gap_first <= last_hidden <= next_dip { last_hidden = next_dip }

  // A pass on the day that it fails doesn't clear pump 1.
  last_cleared = if cleared is some(on) and on < 55 { on } else { -30 }
  hid_a_day = max(first_hidden, last_cleared + 1) <= min(last_hidden, 55)
  expect (reason == :other_suspect) == hid_a_day
}
