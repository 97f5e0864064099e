// Settles the whole roadhouse: every fault of every pump, less what's been paid.
import ./balances { Balance, Totals }
import ./corrections { Dollars }
import ./payments { Payment }
import ./records { Policy, Records, Sale }
import ./refunds { Assessment }

pub data Settlement {
  assessments: List<Assessment>,  // by the day of the failed test, and then as the pumps are listed
  balances: List<Balance>,        // each corrected or paid sale, in the order of the records
  totals: Totals,
}

pub fn settle(books: Records, policy: Policy, made: [Payment]) -> Settlement {
  assessments = refunds.assess_all(books, policy)
  paid = payments.paid_on_each(books.sales, made)
  var listed = List<Balance>()
  for at, sale in books.sales {
    if balance_of(sale, paid[at], assessments) is some(balance) { listed.push(balance) }
  }

  Settlement { assessments, balances: listed, totals: balances.add_up(listed) }
}

// The payments that would leave nothing owed, in the order of the records' sales.
pub fn Settlement.due(self) -> List<Payment> {
  @balances.filter_map(each => {
    if each.amounts.still_owed <= 0 { return none }
    Sale { date, pump, receipt, account, .. } = each.sale
    Payment { date, pump, receipt, account, dollars: each.amounts.still_owed }
  })
}

// Returns none if the sale is neither corrected nor paid.
fn balance_of(sale: Sale, paid: Dollars, assessments: [Assessment]) -> Balance? {
  assessment_at =
    assessments.find_where(each => each.period.covers(sale.date) and each.pump == sale.pump)
  at = assessment_at else {
    if paid == 0 { return none }
    amounts = balances.amounts_for_sale(0, paid)
    return Balance { sale, assessment_at, delivered_litres: sale.litres, amounts }
  }

  correction = corrections.correct(sale, assessments[at].fault.overstatement_on(sale.date))
  amounts = balances.amounts_for_sale(correction.refund, paid)
  Balance { sale, assessment_at, delivered_litres: correction.delivered_litres, amounts }
}
