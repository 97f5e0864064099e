// Settles the whole roadhouse: every fault of every pump, less what's been paid.
part proofs/settlements

import ./balances { Balance, Totals }
import ./corrections { Correction, Dollars }
import ./payments { Payment }
import ./periods
import ./records { Policy, Records, Sale }
import ./refunds { Assessment }
import ./statements

pub data Settlement {
  assessments: List<Assessment>,  // by the day of the failed test, and then as the pumps are listed
  balances: List<Balance>,        // each corrected or paid sale, in the order of the records
  totals: Totals,
}

pub spec fn is_listed(sale: Sale, assessments: [Assessment], made: [Payment]) -> Bool {
  assessments.any(each => each.corrects(sale)) or payments.cents_paid(made, sale) > 0
}

// The sale's refund is the one that its fault's assessment gives it, or $0 if none corrects it.
pub spec fn has_its_refund(balance: Balance, assessments: [Assessment]) -> Bool {
  at = balance.assessment_at else return balance.amounts.refund == 0
    and not assessments.any(each => each.corrects(balance.sale))

  assessments.get(at) is some(assessment)
    and assessment.corrects(balance.sale)
    and assessment.corrections.any(
      each => each.sale == balance.sale and each.refund == balance.amounts.refund
    )
}

pub spec fn is_right(balance: Balance, assessments: [Assessment], made: [Payment]) -> Bool {
  has_its_refund(balance, assessments)
    and balance.amounts.paid.units == payments.cents_paid(made, balance.sale)
    and balance.amounts.are_for_one_sale()
}

pub fn settle(books: Records, policy: Policy, made: [Payment]) -> Settlement {
  // Bad records and payments are refused. Good ones are only if a date or a total is too large to
  // hold.
  spec is_acceptable = refunds.is_settleable(books) and payments.are_acceptable(made, books.sales)
  claim if succeeds { is_acceptable }
  claim if is_acceptable {
    succeeds or fails periods.NoNextDay or fails statements.TotalTooLarge
  }

  // Payments never change the evidence, a period or a refund.
  claim if succeeds {
    refunds.assess_all(books, policy) returns found and identical(result.assessments, found)
  }

  // No sale is refunded under two faults.
  claim if succeeds {
    refunds.are_apart(result.assessments)
      and result.assessments.all(each => each.is_sound(books.sales))
  }

  // Each corrected or paid sale is listed once, with its own refund and its own payments.
  claim if succeeds {
    result.balances.map(each => each.sale)
      == books.sales.filter(sale => is_listed(sale, result.assessments, made))
  }

  claim if succeeds {
    result.balances.all(each => is_right(each, result.assessments, made))
  }

  claim if succeeds {
    result.totals.are_sums_of(result.balances) and result.totals.are_even()
  }

  assessments = refunds.assess_all(books, policy)
  paid = payments.paid_on_each(books.sales, made)
  var listed = List<Balance>()
  for at, sale in books.sales {
    // Of the sales so far, just the corrected or paid ones are listed.
    invariant listed.map(each => each.sale)
      == books.sales[..at].filter(each => is_listed(each, assessments, made))

    if balance_of(sale, paid[at], assessments) is some(balance) { listed.push(balance) }
  }

  Settlement { assessments, balances: listed, totals: balances.add_up(listed) }
}

pub spec fn pays_off(row: Payment, balance: Balance) -> Bool {
  row.is_on(balance.sale)
    and row.account == balance.sale.account
    and row.dollars == balance.amounts.still_owed
}

// The payments that would leave nothing owed, in the order of the records' sales.
pub fn Settlement.due(self) -> List<Payment> {
  spec owed = @balances.filter(each => each.amounts.still_owed > 0)
  claim result.size == owed.size and every at, row in result { pays_off(row, owed[at]) }

  @balances.filter_map(each => {
    if each.amounts.still_owed <= 0 { return none }
    Sale { date, pump, receipt, account, .. } = each.sale
    Payment { date, pump, receipt, account, dollars: each.amounts.still_owed }
  })
}

// Once the due rows are added to the payments, the same records owe nothing. Those rows match their
// sales, and no sale is overpaid by more than it was.
pub proof fn paying_what_is_due_settles_up(
  books: Records,
  policy: Policy,
  made: [Payment],
  with_due: [Payment],
) {
  claim if settle(books, policy, made) returns before
      and before.due() returns due
      and with_due == made + due {
    payments.match_sales(with_due, books.sales)
      and if settle(books, policy, with_due) returns after {
        every balance in after.balances {
          paid_before = payments.cents_paid(made, balance.sale)
          balance.amounts.still_owed == 0
            and balance.amounts.overpaid.units == max(paid_before - balance.amounts.refund.units, 0)
        }
      }
  }

  if settle(books, policy, made) returns before
      and before.due() returns due
      and with_due == made + due {
    rows_match_sales(before.balances, due, books.sales)
    if settle(books, policy, with_due) returns after {
      prove every balance in after.balances {
        payments.cents_paid(due, balance.sale)
          == max(balance.amounts.refund.units - payments.cents_paid(made, balance.sale), 0)
      } by {
        due_is_the_rest(balance, before.balances, due, books.sales, before.assessments, made)
      }
    }
  }
}

// Returns none if the sale is neither corrected nor paid.
fn balance_of(sale: Sale, paid: Dollars, assessments: [Assessment]) -> Balance? {
  claim (result is none) == (paid == 0 and not assessments.any(each => each.corrects(sale)))
  claim if result is some(balance) {
    balance.sale == sale and balance.amounts.paid == paid and balance.amounts.are_for_one_sale()
  }

  claim every sales: List<Sale> {
    if result is some(balance)
        and sales.has(sale)
        and assessments.all(each => each.is_sound(sales)) {
      has_its_refund(balance, assessments)
    }
  }

  assessment_at =
    assessments.find_where(each => each.period.covers(sale.date) and each.pump == sale.pump)
  at = assessment_at else {
    if paid == 0 { return none }
    amounts = balances.amounts_for_sale(0, paid)
    return Balance { sale, assessment_at, delivered_litres: sale.litres, amounts }
  }

  correction = corrections.correct(sale, assessments[at].fault.overstatement_on(sale.date))
  proof gives_this_refund(assessments[at], correction)
  amounts = balances.amounts_for_sale(correction.refund, paid)
  Balance { sale, assessment_at, delivered_litres: correction.delivered_litres, amounts }
}
