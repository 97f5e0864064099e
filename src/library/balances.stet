// Sets each sale's payments against its refund, and adds up what's left for each buyer.
import ./corrections { Dollars }
import ./records { Litres, Sale }
import ./statements { TotalTooLarge }

// The figures for one sale, or their sums over several.
pub data Amounts {
  refund: Dollars = 0,
  paid: Dollars = 0,
  still_owed: Dollars = 0,
  overpaid: Dollars = 0,
}

// Nobody is billed, and a sale is never both owed and overpaid.
pub spec fn Amounts.are_for_one_sale(self) -> Bool {
  @still_owed.units == max(@refund.units - @paid.units, 0)
    and @overpaid.units == max(@paid.units - @refund.units, 0)
}

pub spec fn Amounts.are_even(self) -> Bool {
  @refund.units + @overpaid.units == @paid.units + @still_owed.units
}

// Each figure is the sum of that figure over these sales.
pub spec fn Amounts.are_sums_of(self, balances: [Balance]) -> Bool {
  @refund.units == balances.sum(each => each.amounts.refund.units)
    and @paid.units == balances.sum(each => each.amounts.paid.units)
    and @still_owed.units == balances.sum(each => each.amounts.still_owed.units)
    and @overpaid.units == balances.sum(each => each.amounts.overpaid.units)
}

// This is only right for a single sale, since an overpayment is never set against another.
pub fn amounts_for_sale(refund: Dollars, paid: Dollars) -> Amounts {
  require refund >= 0 and paid >= 0

  claim result.refund == refund and result.paid == paid and result.are_for_one_sale()

  if paid <= refund {
    Amounts { refund, paid, still_owed: refund - paid }
  } else {
    Amounts { refund, paid, overpaid: paid - refund }
  }
}

fn Amounts.plus(self, other: Amounts) -> Amounts {
  Amounts {
    refund: add(@refund, other.refund),
    paid: add(@paid, other.paid),
    still_owed: add(@still_owed, other.still_owed),
    overpaid: add(@overpaid, other.overpaid),
  }
}

fn add(a: Dollars, b: Dollars) -> Dollars { a.checked_add(b) else fail TotalTooLarge {} }

// Where one sale stands.
pub data Balance {
  sale: Sale,
  assessment_at: Int?,  // the position in the settlement of the fault that corrected it, if any
  delivered_litres: Litres,  // what was shown, unless it was corrected
  amounts: Amounts,
}

pub data Totals {
  accounts: Map<Text, Amounts>,  // in the order that they first appear
  unidentified: Amounts,
  whole: Amounts,
}

pub fn Totals.of_account(self, account: Str) -> Amounts { @accounts.get(account) else Amounts {} }

// The sales to this account, or with none, to all the unidentified buyers.
pub spec fn bought_by(account: Text?, balances: [Balance]) -> [Balance] {
  balances.filter(each => each.sale.account == account)
}

// Each buyer has just their own sales, and an account is listed only if it has any.
pub spec fn Totals.are_sums_of(self, balances: [Balance]) -> Bool {
  @whole.are_sums_of(balances)
    and @unidentified.are_sums_of(bought_by(none, balances))
    and (every account: Text {
      @of_account(account).are_sums_of(bought_by(account, balances))
    })
    and every account: Text {
      @accounts.has(account) == balances.any(each => each.sale.account == account)
    }
}

pub spec fn Totals.are_even(self) -> Bool {
  @whole.are_even()
    and @unidentified.are_even()
    and every _, amounts in @accounts { amounts.are_even() }
}

pub fn add_up(balances: [Balance]) -> Totals {
  proved require balances.all(each => each.amounts.are_for_one_sale())

  claim if succeeds { result.are_sums_of(balances) and result.are_even() }

  var totals = Totals { accounts: Map(), unidentified: Amounts {}, whole: Amounts {} }
  for at, balance in balances {
    invariant totals.are_sums_of(balances[..at]) and totals.are_even()

    totals.whole = totals.whole.plus(balance.amounts)
    if balance.sale.account is some(account) {
      totals.accounts[account] = totals.of_account(account).plus(balance.amounts)
    } else {
      totals.unidentified = totals.unidentified.plus(balance.amounts)
    }
  }

  totals
}
