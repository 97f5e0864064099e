// Reads what the tank shows of pump 1's latest fault.
import time { Date }
import ../onset { Evidence, Onset }
import ../records { Policy, Records }
import ../refunds { Assessment, assess }
import ./exact { fortnight }
import ./samples { day }

pub fn evidence_in(books: Records, policy: Policy = fortnight) -> Evidence {
  assess(books, policy, "1").evidence
}

// Returns none if the evidence is weak.
pub fn onset_in(books: Records) -> Onset? {
  if evidence_in(books).finding is :clear(found) { found } else { none }
}

// Fails the test if the evidence is weak.
pub fn onset_of(assessment: Assessment) -> Onset {
  :clear(found) = assessment.evidence.finding else panic("the evidence is weak")
  found
}

pub fn range_holds(found: Onset, date: Date) -> Bool {
  (found.earliest else date) <= date <= found.latest
}

// The day of pump 1's first sale since its error began, which is the first that the tank can show.
pub fn first_overstated(books: Records, began: Int) -> Date {
  found = books.sales.first_where(sale => sale.pump == "1" and sale.date >= day(began))
  (found else panic("the pump is used every week")).date
}
