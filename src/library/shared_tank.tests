// Whole assessments of pump 1 when pump 2 draws from the same tank. Day 40 is 9 February.
import ./exact { Seller, exact_books, fortnight, usual_tests }
import ./periods { Period }
import ./records { PumpTest, Records }
import ./refunds { assess }
import ./samples { day, passed }

// The records begin on 1 December, and pump 1's error on 9 February.
fn beside(other: Seller, its_tests: [PumpTest]) -> Records {
  exact_books([Seller { faults: [(40, 61)] }, other], usual_tests() + its_tests, -30, 200_000)
}

test "when both pumps fail, the other pump is the reason for the default period" {
  books = beside(Seller { pump: "2", faults: [(51, 61)] }, usual_tests("2"))
  assessment = assess(books, fortnight, "1")
  expect assessment.period == Period { first: day(48), last: day(61) }
  expect assessment.corrections.size == 14 and assessment.statement.overcharge == 840
  expect assessment.evidence.finding == :weak(:other_suspect)
}

test "a sound pump on the same tank leaves the evidence clear" {
  books = beside(Seller { pump: "2", faults: [] }, [passed(1, "2"), passed(61, "2")])
  assessment = assess(books, fortnight, "1")
  expect assessment.evidence.finding is :clear(found) and found.day == day(40)
  expect assessment.statement.overcharge == 1320
}
