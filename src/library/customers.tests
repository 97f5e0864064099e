import ./payments { Payment }
import ./records { Policy, PumpTest, Sale }
import ./helpers/histories { DrawnPayment, DrawnSale, DrawnTest }
import ./helpers/samples { day, failed, passed, payment, pumps, sale }

fn bulloo_statement(tests: [PumpTest], sales: [Sale], made: [Payment] = []) -> CustomerStatement {
  books = Records { pumps: pumps(), tests, sales }
  statement_for("Bulloo", settlements.settle(books, Policy { default_days: 14 }, made), books)
}

fn failures(statement: CustomerStatement) -> List<(Text, Date, records.Volume)> {
  statement.failed_tests.map(each => (Text(each.pump), each.date, each.error.measured))
}

test "a worse failure is listed, by its own day, only if a sale was corrected at it" {
  tests = [failed(50, 19.8), failed(52), failed(55, 19), passed(55)]
  early = sale(49, account: "Bulloo")
  expect failures(bulloo_statement(tests, [early, sale(50)])) == [("1", day(50), 19.8)]

  late = sale(50, account: "Bulloo")
  statement = bulloo_statement(tests, [late, early][..each(1, 2)])
  expect failures(statement) == [("1", day(50), 19.8), ("1", day(55), 19)]
}

test "a later failure that's no worse isn't listed" {
  statement =
    bulloo_statement([failed(50), failed(55, each(19.4, 19.8))], [sale(56, account: "Bulloo")])
  expect failures(statement) == [("1", day(50), 19.4)]
}

test "a paid sale that isn't corrected is listed, with no failed test" {
  sales = [sale(1, account: "Bulloo"), sale(2, account: "Bulloo"), sale(50)]
  statement = bulloo_statement([failed(50)], sales, [payment(1, 5, "Bulloo")])
  expect statement.failed_tests.is_empty()
    and statement.balances.map(each => each.sale) == sales[..1]
  expect statement.totals == Amounts { paid: 5, overpaid: 5 }
}

test "sales and failed tests go oldest first" {
  sales =
    [(51, "1"), (49, "2"), (49, "1")].map(((on, pump)) => sale(on, account: "Bulloo", pump: pump))
  statement = bulloo_statement([failed(50), failed(55, 19), failed(52, pump: "2")], sales)
  expect statement.balances.map(each => each.sale) == [sales[1], sales[2], sales[0]]
  expect statement.failed_tests.map(each => each.date) == [day(50), day(52), day(55)]
}

test "an account with no sale is refused" {
  sales = [sale(50), sale(49, account: "bulloo")]
  expect bulloo_statement([failed(50)], sales) fails UnknownAccount { account: "Bulloo" }
}

test "with no dips, other buyers' sales and payments make no difference to a statement" (
  drawn_tests: List<DrawnTest>,
  drawn_sales: List<DrawnSale>,
  drawn_payments: List<DrawnPayment>,
) {
  books = histories.books_of(drawn_tests, drawn_sales)
  sales = books.sales + [sale(9, account: "Bulloo")]
  made = histories.payments_of(drawn_payments, sales)
  expect bulloo_statement(books.tests, sales, made) == bulloo_statement(
    books.tests,
    sales.filter(each => each.account == "Bulloo"),
    made.filter(each => each.account == "Bulloo"),
  )
}
