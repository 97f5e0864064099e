// The library's entry point. `assess` takes the owner's records and says who gets what back.
import ./corrections { Correction }
import ./faults { Fault }
import ./periods { Period }
import ./records { Policy, Records, Sale }
import ./statements { Statement }

pub data Assessment {
  pump: Text,
  fault: Fault,
  period: Period,
  corrections: List<Correction>,  // in the order of the records' sales
  statement: Statement,
}

// Works out the refunds for this pump's latest fault. The records aren't changed.
pub fn assess(books: Records, policy: Policy, pump: Str) -> Assessment {
  books.check()
  _ = books.tank_of(pump)
  fault = faults.latest_fault(books.tests, pump)
  period = periods.period_from(periods.default_start(fault, policy), fault)
  corrected = correct_sales(books.sales, pump, period, fault)
  Assessment {
    pump,
    fault,
    period,
    corrections: corrected,
    statement: statements.add_up(corrected),
  }
}

fn correct_sales(sales: [Sale], pump: Str, period: Period, fault: Fault) -> List<Correction> {
  affected = sales.filter(sale => sale.pump == pump and period.covers(sale.date))
  affected.map(sale => corrections.correct(sale, fault.overstatement))
}
