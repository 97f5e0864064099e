// Matches the money that the owner has given back with the sales that it was for.
import csv { Csv }
import time { Date }
import ./corrections { Dollars }
import ./records { Name, Sale }

pub type PositiveDollars = Dollars where it > 0, "has to be above $0"

// Money given back on one sale, in cash or as a credit. The date and the account are the sale's.
pub data Payment {
  date: Date,
  pump: Name,
  receipt: Name,
  account: Name? = none,
  dollars: PositiveDollars,
}

pub Payment is Csv

pub data BadPayment { payment: Payment, problem: Problem }
pub type Problem = no_such_sale | wrong_account(buyer: Text?) | total_too_large

BadPayment is Shown {
  fn text(self) -> Text {
    problem = match @problem {
      :no_such_sale => "names no sale in the records"
      :wrong_account(buyer) =>
        "is to {describe(@payment.account)}, but the sale was to {describe(buyer)}"
      :total_too_large => "makes the payments too large to count in cents"
    }

    sale = "pump {@payment.pump}'s receipt {@payment.receipt} of {@payment.date}"
    "the payment of ${@payment.dollars} on {sale} {problem}"
  }
}

fn describe(buyer: Text?) -> Text {
  if buyer is some(account) { "account {account}" } else { "an unidentified buyer" }
}

pub spec fn Payment.is_on(self, sale: Sale) -> Bool {
  @date == sale.date and @pump == sale.pump and @receipt == sale.receipt
}

pub spec fn cents_paid(payments: [Payment], sale: Sale) -> Int {
  payments.sum(each => if each.is_on(sale) { each.dollars.units } else { 0 })
}

// Each payment names one of the sales, and went to its buyer.
pub spec fn match_sales(payments: [Payment], sales: [Sale]) -> Bool {
  payments.all(each => sales.any(sale => each.is_on(sale) and each.account == sale.account))
}

pub spec fn are_acceptable(payments: [Payment], sales: [Sale]) -> Bool {
  match_sales(payments, sales) and payments.sum(each => each.dollars.units) <= Int.max_value()
}

// Returns what has been paid on each of the sales, in their order.
pub fn paid_on_each(sales: [Sale], payments: [Payment]) -> List<Dollars> {
  proved require records.has_each_sale_once(sales)

  claim succeeds == are_acceptable(payments, sales)
  claim if succeeds {
    result.size == sales.size
      and every at, sale in sales { result[at].units == cents_paid(payments, sale) }
  }

  var positions = Map<(Text, Date, Text), Int>()
  for at, sale in sales {
    invariant every i in 0..at {
      positions.get((sales[i].pump, sales[i].date, sales[i].receipt)) == i
    }

    invariant every key, i in positions {
      0 <= i < at and key == (sales[i].pump, sales[i].date, sales[i].receipt)
    }

    positions[(sale.pump, sale.date, sale.receipt)] = at
  }

  var paid = List.filled(sales.size, Dollars(0)), total: Dollars = 0
  for done, payment in payments {
    invariant match_sales(payments[..done], sales)
    invariant total.units == payments[..done].sum(each => each.dollars.units)
    invariant paid.size == sales.size
      and every i, sale in sales { paid[i].units == cents_paid(payments[..done], sale) }

    at = positions.get((payment.pump, payment.date, payment.receipt))
      else fail BadPayment { payment, problem: :no_such_sale }
    if payment.account != sales[at].account {
      fail BadPayment { payment, problem: :wrong_account(sales[at].account) }
    }

    total = total.checked_add(payment.dollars)
      else fail BadPayment { payment, problem: :total_too_large }
    paid[at] += payment.dollars
  }

  paid
}
