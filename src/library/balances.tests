import ./helpers/samples { sale }

fn balance(account: Text?, refund: Dollars, paid: Dollars) -> Balance {
  Balance {
    sale: sale(1, account: account),
    assessment_at: 0,
    delivered_litres: 97,
    amounts: amounts_for_sale(refund, paid),
  }
}

test "a sale is still owed or overpaid, and never both" {
  expect amounts_for_sale(5, 4.99) == Amounts { refund: 5, paid: 4.99, still_owed: 0.01 }
  expect amounts_for_sale(5, 5) == Amounts { refund: 5, paid: 5 }
  expect amounts_for_sale(5, 5.01) == Amounts { refund: 5, paid: 5.01, overpaid: 0.01 }
}

test "an overpayment isn't set against another sale, even the same account's" {
  totals = add_up([balance("Bulloo", 0, 60), balance(none, 3, 1), balance("Bulloo", 22, 0)])
  expect totals.accounts.keys() == ["Bulloo"]
  expect totals.of_account("Bulloo")
    == Amounts { refund: 22, paid: 60, still_owed: 22, overpaid: 60 }
  expect totals.unidentified == Amounts { refund: 3, paid: 1, still_owed: 2 }
  expect totals.whole == Amounts { refund: 25, paid: 61, still_owed: 24, overpaid: 60 }
}

test "a total that doesn't fit is refused" {
  most = Dollars.units(Int.max_value())
  expect add_up([balance(none, most, 0), balance("Bulloo", 0.01, 0)]) fails TotalTooLarge {}
}
