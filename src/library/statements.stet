// Adds up corrected sales into what each buyer gets back.
import ./corrections { Correction, Dollars }

pub data Statement {
  credits: Map<Text, Dollars>,  // by account, in the order that they first appear
  unidentified: Dollars,
  overcharge: Dollars,
}

pub data TotalTooLarge {}

TotalTooLarge is Shown {
  fn text(self) -> Text { "the overcharge is too large to count in cents" }
}

// The cents that are due to this account, or with none, to all the unidentified buyers.
pub spec fn cents_due(corrections: [Correction], account: Text?) -> Int {
  corrections.sum(each => if each.sale.account == account { each.refund.units } else { 0 })
}

pub spec fn Statement.cents_credited(self, account: Text) -> Int {
  if @credits.get(account) is some(credit) { credit.units } else { 0 }
}

// Whether every cent of these refunds goes to the buyer who paid it, and nothing else is paid.
pub spec fn Statement.settles(self, corrections: [Correction]) -> Bool {
  @overcharge.units == corrections.sum(each => each.refund.units)
    and @credits.values().sum(credit => credit.units) + @unidentified.units == @overcharge.units
    and @unidentified.units == cents_due(corrections, none)
    and every account: Text { @cents_credited(account) == cents_due(corrections, account) }
}

pub fn add_up(corrections: [Correction]) -> Statement {
  claim if succeeds { result.settles(corrections) }
  claim if fails and corrections.all(each => each.refund >= 0) {
    corrections.sum(each => each.refund.units) > Int.max_value()
  }

  var statement = Statement { credits: Map(), unidentified: 0, overcharge: 0 }
  for at, correction in corrections {
    invariant statement.settles(corrections[..at])

    refund = correction.refund
    statement.overcharge = statement.overcharge.checked_add(refund) else fail TotalTooLarge {}
    if correction.sale.account is some(account) {
      statement.credits.get_or_insert(account, 0) += refund
    } else {
      statement.unidentified += refund
    }
  }

  statement
}
