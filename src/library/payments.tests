import ./helpers/samples { payment, sale }

fn sales() -> List<Sale> {
  [sale(1, account: "Bulloo"), sale(2), sale(1, pump: "2"), sale(1, receipt: "B")]
}

test "a payment goes to the sale with its date, pump and receipt" {
  made = [payment(1, 4, receipt: "B"), payment(1, 3, pump: "2"), payment(2, 2)]
  expect paid_on_each(sales(), made) == [0, 2, 3, 4]
}

test "several payments on one sale add up, even identical ones" {
  expect paid_on_each(sales(), [payment(2, 1.5), payment(2, 0.01), payment(2, 1.5)])[1] == 3.01
}

test "a payment that names no sale is refused" {
  stray = each(payment(3, 1), payment(2, 1, pump: "2"), payment(2, 1, receipt: "B"))
  expect paid_on_each(sales(), [payment(2, 1), stray]) fails BadPayment {
    problem: :no_such_sale,
    ..,
  }
}

test "a payment to anyone but the sale's buyer is refused" {
  stray = each(payment(1, 1), payment(1, 1, "bulloo"), payment(2, 1, "Bulloo"))
  expect paid_on_each(sales(), [payment(2, 1), payment(1, 1, "Bulloo"), stray]) fails BadPayment {
    problem: :wrong_account(_),
    ..,
  }
}

test "payments whose total doesn't fit are refused" {
  made = [payment(2, Dollars.units(Int.max_value())), payment(1, 0.01, "Bulloo")]
  expect paid_on_each(sales(), made) fails BadPayment { problem: :total_too_large, .. }
}
