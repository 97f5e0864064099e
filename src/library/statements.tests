import ./helpers/samples { sale }

fn refund_to(account: Text?, refund: Dollars) -> Correction {
  Correction {
    sale: sale(1, account: account),
    delivered_litres: 0,
    charged: refund,
    owed: 0,
    refund,
  }
}

test "each account gets its own refunds, and the rest are pooled" {
  corrections = [
    refund_to("Bulloo", 1.01),
    refund_to(none, 0.02),
    refund_to("Arkaroo", 4),
    refund_to("Bulloo", 0.10),
    refund_to(none, 0.30),
  ]

  statement = add_up(corrections)
  expect statement.credits.keys() == ["Bulloo", "Arkaroo"]
  expect statement.credits.values() == [1.11, 4]
  expect statement.unidentified == 0.32 and statement.overcharge == 5.43
}

test "with no corrections, nothing is owed" {
  expect add_up([]) == Statement { credits: Map(), unidentified: 0, overcharge: 0 }
}

test "a total that doesn't fit is refused" {
  most = Dollars.units(Int.max_value())
  expect add_up([refund_to(none, most), refund_to("Bulloo", 0.01)]) fails TotalTooLarge {}
}
