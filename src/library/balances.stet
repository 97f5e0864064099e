// Sets each sale's payments against its refund, and adds up what's left for each buyer.
import ./corrections { Dollars }
import ./records { Litres, Sale }
import ./statements { TotalTooLarge }

// The figures for one sale, or their sums over several.
pub data Amounts {
  refund: Dollars = 0,
  paid: Dollars = 0,
  still_owed: Dollars = 0,
  overpaid: Dollars = 0,
}

// This is only right for a single sale, since an overpayment is never set against another.
pub fn amounts_for_sale(refund: Dollars, paid: Dollars) -> Amounts {
  require refund >= 0 and paid >= 0

  if paid <= refund {
    Amounts { refund, paid, still_owed: refund - paid }
  } else {
    Amounts { refund, paid, overpaid: paid - refund }
  }
}

fn Amounts.plus(self, other: Amounts) -> Amounts {
  Amounts {
    refund: add(@refund, other.refund),
    paid: add(@paid, other.paid),
    still_owed: add(@still_owed, other.still_owed),
    overpaid: add(@overpaid, other.overpaid),
  }
}

fn add(a: Dollars, b: Dollars) -> Dollars { a.checked_add(b) else fail TotalTooLarge {} }

// Where one sale stands.
pub data Balance {
  sale: Sale,
  assessment_at: Int?,  // the position in the settlement of the fault that corrected it, if any
  delivered_litres: Litres,  // what was shown, unless it was corrected
  amounts: Amounts,
}

pub data Totals {
  accounts: Map<Text, Amounts>,  // in the order that they first appear
  unidentified: Amounts,
  whole: Amounts,
}

pub fn Totals.of_account(self, account: Str) -> Amounts { @accounts.get(account) else Amounts {} }

pub fn add_up(balances: [Balance]) -> Totals {
  var totals = Totals { accounts: Map(), unidentified: Amounts {}, whole: Amounts {} }
  for balance in balances {
    totals.whole = totals.whole.plus(balance.amounts)
    if balance.sale.account is some(account) {
      totals.accounts[account] = totals.of_account(account).plus(balance.amounts)
    } else {
      totals.unidentified = totals.unidentified.plus(balance.amounts)
    }
  }

  totals
}
