// The library's entry point. `assess` takes the owner's records and says who gets what back.
import time { Date }
import ./corrections { Correction }
import ./faults { Fault }
import ./onset { Evidence }
import ./periods { Period }
import ./records { Policy, Records, Sale }
import ./statements { Statement }
import ./tanks

pub data Assessment {
  pump: Text,
  fault: Fault,
  evidence: Evidence,
  assumed_start: Date,  // when the error is taken to have begun, which may be before the period
  period: Period,
  corrections: List<Correction>,  // in the order of the records' sales
  statement: Statement,
}

// Works out the refunds for this pump's latest fault. The records aren't changed.
pub fn assess(books: Records, policy: Policy, pump: Str) -> Assessment {
  books.check()
  spans = tanks.reconcile(books, pump)
  fault = faults.latest_fault(books.tests, pump)
  evidence = onset.weigh(spans, fault, policy)
  assumed_start = periods.assumed_start(evidence.finding, fault, policy)
  period = periods.period_from(assumed_start, fault)
  corrected = correct_sales(books.sales, pump, period, fault)
  Assessment {
    pump,
    fault,
    evidence,
    assumed_start,
    period,
    corrections: corrected,
    statement: statements.add_up(corrected),
  }
}

fn correct_sales(sales: [Sale], pump: Str, period: Period, fault: Fault) -> List<Correction> {
  affected = sales.filter(sale => sale.pump == pump and period.covers(sale.date))
  affected.map(sale => corrections.correct(sale, fault.overstatement))
}
