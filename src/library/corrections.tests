import ./helpers/samples { sale }

const three_percent = Overstatement { shown: 20, measured: 19.4 }

test "a sale is charged again for the litres that were delivered" {
  bought = sale(1, litres: 84.25, price: 2.459)
  expect correct(bought, three_percent) == Correction {
    sale: bought,
    delivered_litres: 81.723,
    charged: 207.17,
    owed: 200.96,
    refund: 6.21,
  }
}

test "the refund is a share of what was shown, not of what was delivered" {
  expect correct(sale(1, litres: 110, price: 1), Overstatement { shown: 22, measured: 20 }).refund
    == 10
}

test "half a cent rounds up" {
  correction = correct(sale(1, litres: 1, price: 1.005), Overstatement { shown: 2, measured: 1 })
  expect correction.charged == 1.01 and correction.owed == 0.50
}

test "an empty, free or tiny sale has no refund" {
  bought = each(sale(1, litres: 0), sale(1, price: 0), sale(1, litres: 0.01))
  expect correct(bought, three_percent).refund == 0
}

test "the largest sale is exact" {
  largest = sale(1, litres: 100_000_000, price: 1000)
  error = Overstatement { shown: 100_000_000, measured: 99_999_999.999 }
  expect correct(largest, error).refund == 1
}
