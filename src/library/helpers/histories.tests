// Draws roadhouses whose three pumps break and are mended, for tests of whole settlements.
import ../corrections { Dollars }
import ../payments { Payment }
import ../records { Dip, Litres, Price, Records, Sale, Volume }
import ./samples { day, failed, passed, pumps, sale }

pub type Few = Int where 0 <= it <= 2
pub type Outcome = Int where 0 <= it <= 4

// The test comes none, one or twelve days after the one before, whichever pump that was of.
pub data DrawnTest { wait: Few, pump: Few, outcome: Outcome }
pub data DrawnSale { on: u8, pump: Few, buyer: Few, millilitres: u16, price: u16 }
pub data DrawnPayment { sale: u8, cents: u8 }

const waits = [0, 1, 12]
const measures: List<Volume> = [20, 20, 19.4, 19, 21]
pub const buyers: List<Text?> = [none, "Arkaroo", "Bulloo"]

// There are no dips. The sales fall among the tests, and pumps and days share receipt numbers.
pub fn books_of(drawn_tests: [DrawnTest], drawn_sales: [DrawnSale]) -> Records {
  var books = Records { pumps: pumps(), tests: [] }, on = 10
  for each in drawn_tests {
    on += waits[each.wait]
    (pump, measured) = ("{each.pump + 1}", measures[each.outcome])
    books.tests.push(if measured == 20 { passed(on, pump) } else { failed(on, measured, pump) })
  }

  for each in drawn_sales {
    (sold_on, pump) = (Int(each.on) % (on + 3), "{each.pump + 1}")
    receipt = books.sales.count(other => other.date == day(sold_on) and other.pump == pump)
    (litres, price) = (Litres.units(each.millilitres), Price.units(each.price))
    books.sales.push(sale(sold_on, litres, price, buyers[each.buyer], pump, "{receipt}"))
  }

  books
}

// Each pump shows about 1,000 litres a day, and gives what its next test will measure if that's
// within a week. Both tanks are dipped exactly.
pub fn dipped_books_of(drawn_tests: [DrawnTest]) -> Records {
  var books = books_of(drawn_tests, [])
  var levels = Map<Text, Volume>()
  for on in 0..=12 + drawn_tests.sum(each => waits[each.wait]) {
    for at, pump in pumps() {
      shown = Volume(900 + (on * 37 + at * 11) % 200)
      next = books.tests.first_where(
        each => each.pump == pump.name and day(on) <= each.date <= day(on + 6)
      )

      given = shown.mul_div_decimal(next?.measured_litres else 20, Volume(20), :down) else never
      levels.get_or_insert(pump.tank, 50_000_000) -= given
      books.sales.push(sale(on, shown, account: buyers[on % 3], pump: pump.name))
    }

    for tank, litres in levels { books.dips.push(Dip { date: day(on), tank, litres }) }
  }

  books
}

pub fn payments_of(drawn: [DrawnPayment], sales: [Sale]) -> List<Payment> {
  if sales.is_empty() { return [] }
  drawn.map(each => {
    Sale { date, pump, receipt, account, .. } = sales[Int(each.sale) % sales.size]
    Payment { date, pump, receipt, account, dollars: Dollars.units(Int(each.cents) + 1) }
  })
}
