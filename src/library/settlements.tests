import ./balances { Amounts }
import ./helpers/histories { DrawnPayment, DrawnSale, DrawnTest }
import ./helpers/samples { buyers, failed, passed, payment, pumps, sale }

const policy = Policy { default_days: 14 }

test "a sale is listed if it's corrected or paid, even if its refund rounds to nothing" {
  sales = [sale(50, 0.01, account: "Shire"), sale(1), sale(2), sale(50, pump: "2"), sale(49)]
  books = Records { pumps: pumps(), tests: [failed(50), passed(50)], sales }
  settlement = settle(books, policy, [payment(2, 1)])
  expect settlement.balances.map(each => (each.assessment_at, each.delivered_litres, each.amounts))
    == [
      (0, 0.01, Amounts {}),
      (none, 100, Amounts { paid: 1, overpaid: 1 }),
      (0, 97, Amounts { refund: 6, still_owed: 6 }),
    ]
  expect settlement.totals.accounts.keys() == ["Shire"]
}

fn is_for(made: Payment, sale: Sale) -> Bool {
  made.date == sale.date and made.pump == sale.pump and made.receipt == sale.receipt
}

// Merges the faults' corrections and the payments by hand, a sale at a time.
fn model_amounts(sales: [Sale], assessments: [Assessment], made: [Payment]) -> Amounts {
  corrected = assessments.flat_map(each => copy each.corrections)
  var amounts = Amounts {}
  for sale in sales {
    refund = corrected.filter(each => each.sale == sale).sum(each => each.refund)
    paid = made.filter(each => is_for(each, sale)).sum(each => Dollars(each.dollars))
    amounts.refund += refund
    amounts.paid += paid
    amounts.still_owed += max(refund - paid, 0)
    amounts.overpaid += max(paid - refund, 0)
  }

  amounts
}

test "each buyer's totals are what a merge by hand gives, and payments change no assessment" (
  drawn_tests: List<DrawnTest>,
  drawn_sales: List<DrawnSale>,
  drawn_payments: List<DrawnPayment>,
) {
  books = histories.books_of(drawn_tests, drawn_sales)
  made = histories.payments_of(drawn_payments, books.sales)
  assessments = refunds.assess_all(books, policy)
  settlement = settle(books, policy, made)
  expect settlement.assessments == assessments

  totals = settlement.totals
  expect totals.whole == model_amounts(books.sales, assessments, made)
  expect totals.whole.refund == assessments.sum(each => each.statement.overcharge)
  for buyer in buyers {
    amounts = if buyer is some(account) { totals.of_account(account) } else { totals.unidentified }
    theirs = books.sales.filter(each => each.account == buyer)
    expect amounts == model_amounts(theirs, assessments, made)
    expect amounts.refund + amounts.overpaid == amounts.paid + amounts.still_owed
  }
}

test "paying what's due leaves nothing owed, and nothing more overpaid" (
  drawn_tests: List<DrawnTest>,
  drawn_sales: List<DrawnSale>,
  drawn_payments: List<DrawnPayment>,
) {
  books = histories.books_of(drawn_tests, drawn_sales)
  made = histories.payments_of(drawn_payments, books.sales)
  before = settle(books, policy, made)
  after = settle(books, policy, made + before.due())
  whole = before.totals.whole
  expect after.due().is_empty()
  expect after.totals.whole
    == Amounts { ..whole, paid: whole.paid + whole.still_owed, still_owed: 0 }
}
