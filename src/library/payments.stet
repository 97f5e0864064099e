// Matches the money that the owner has given back with the sales that it was for.
import csv { Csv }
import time { Date }
import ./corrections { Dollars }
import ./records { Name, Sale }

pub type PositiveDollars = Dollars where it > 0, "has to be above $0"

// Money given back on one sale, in cash or as a credit. The date and the account are the sale's.
pub data Payment {
  date: Date,
  pump: Name,
  receipt: Name,
  account: Name? = none,
  dollars: PositiveDollars,
}

pub Payment is Csv

pub data BadPayment { payment: Payment, problem: Problem }
pub type Problem = no_such_sale | wrong_account(buyer: Text?) | total_too_large

BadPayment is Shown {
  fn text(self) -> Text {
    problem = match @problem {
      :no_such_sale => "names no sale in the records"
      :wrong_account(buyer) =>
        "is to {describe(@payment.account)}, but the sale was to {describe(buyer)}"
      :total_too_large => "makes the payments too large to count in cents"
    }

    sale = "pump {@payment.pump}'s receipt {@payment.receipt} of {@payment.date}"
    "the payment of ${@payment.dollars} on {sale} {problem}"
  }
}

fn describe(buyer: Text?) -> Text {
  if buyer is some(account) { "account {account}" } else { "an unidentified buyer" }
}

// Returns what has been paid on each of the sales, in their order.
pub fn paid_on_each(sales: [Sale], payments: [Payment]) -> List<Dollars> {
  var positions = Map<(Text, Date, Text), Int>()
  for at, sale in sales { positions[(sale.pump, sale.date, sale.receipt)] = at }

  var paid = List.filled(sales.size, Dollars(0)), total: Dollars = 0
  for payment in payments {
    at = positions.get((payment.pump, payment.date, payment.receipt))
      else fail BadPayment { payment, problem: :no_such_sale }
    if payment.account != sales[at].account {
      fail BadPayment { payment, problem: :wrong_account(sales[at].account) }
    }

    total = total.checked_add(payment.dollars)
      else fail BadPayment { payment, problem: :total_too_large }
    paid[at] += payment.dollars
  }

  paid
}
