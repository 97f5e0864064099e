// Picks out of a settlement what one account customer may be told.
import time { Date }
import ./balances { Amounts, Balance }
import ./faults { Overstatement }
import ./records { Records }
import ./refunds { Assessment }
import ./settlements { Settlement }

pub data FailedTest { pump: Text, date: Date, error: Overstatement }

// This holds no assessment, since one has other buyers' sales and the fault's whole overcharge.
pub data CustomerStatement {
  account: Text,
  failed_tests: List<FailedTest>,  // those behind their refunds, oldest first
  balances: List<Balance>,         // their corrected or paid sales, oldest first
  totals: Amounts,
}

pub data UnknownAccount { account: Text }

UnknownAccount is Shown {
  fn text(self) -> Text { "account {@account} has no sale in the records" }
}

// Takes a settlement and the records that it was made from.
pub fn statement_for(account: Str, settlement: Settlement, books: Records) -> CustomerStatement {
  claim succeeds == books.sales.any(sale => sale.account == account)

  // It has all of their own sales from the settlement, and nobody else's.
  claim if succeeds {
    is_permutation(result.balances, balances.bought_by(account, settlement.balances))
  }

  claim if succeeds { result.balances.all(each => each.sale.account == account) }
  claim if succeeds and settlement.totals.are_sums_of(settlement.balances) {
    result.totals.are_sums_of(result.balances)
  }

  if not books.sales.any(sale => sale.account == account) { fail UnknownAccount { account } }

  theirs = settlement.balances.filter(each => each.sale.account == account)
  var failed_tests = List<FailedTest>()
  for at, assessment in settlement.assessments {
    dates = theirs.filter_map(each => if each.assessment_at == at { each.sale.date } else { none })
    last_sale = dates.max() else continue
    failed_tests.append(tests_behind(assessment, last_sale))
  }

  CustomerStatement {
    account,
    failed_tests: failed_tests.sorted_by(each => each.date),
    balances: theirs.sorted_by(each => each.sale.date),
    totals: settlement.totals.of_account(account),
  }
}

// The first failure settles which days are corrected, so it's behind all of the fault's refunds. A
// worse one is only behind those that are corrected at it.
fn tests_behind(assessment: Assessment, last_sale: Date) -> List<FailedTest> {
  Assessment { pump, fault, .. } = assessment
  first = FailedTest { pump, date: fault.failed_on, error: fault.as_found }
  error = fault.overstatement_on(last_sale)
  if error == fault.as_found {
    [first]
  } else {
    [first, FailedTest { pump, date: fault.worst_on, error }]
  }
}
