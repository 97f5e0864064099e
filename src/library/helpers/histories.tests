// Draws roadhouses whose three pumps break and are mended.
import ../corrections { Dollars }
import ../payments { Payment }
import ../records { Dip, Litres, PositiveLitres, Price, Records, Sale, Volume }
import ./samples { buyers, day, failed, passed, pumps, sale }

pub type Few = Int where 0 <= it <= 2

// Its wait and its measure are positions in a Scale's lists.
pub data DrawnTest { wait: Few, pump: Few, passes: Bool, measure: Few }
pub data DrawnSale { on: u8, pump: Few, buyer: Few, millilitres: u16, price: u16 }
pub data DrawnPayment { sale: u8, cents: u8 }

// What the drawn numbers stand for.
pub data Scale {
  first_day: Int,
  waits: [Int; 3],                // the days since the test before, whichever pump that was of
  measures: [PositiveLitres; 3],  // what a failing test measures for 20 litres
  days_after: Int,                // for which the sales go on after the last test
}

// Some waits are long enough for a tank to show an error.
const weeks = Scale { first_day: 10, waits: [0, 1, 12], measures: [19.4, 19, 21], days_after: 2 }

// There are no dips. The sales fall among the tests, and pumps and days share receipt numbers.
pub fn books_of(
  drawn_tests: [DrawnTest],
  drawn_sales: [DrawnSale],
  scale: Scale = weeks,
) -> Records {
  var books = Records { pumps: pumps(), tests: [] }, on = scale.first_day
  for each in drawn_tests {
    on += scale.waits[each.wait]
    (pump, measured) = ("{each.pump + 1}", scale.measures[each.measure])
    books.tests.push(if each.passes { passed(on, pump) } else { failed(on, measured, pump) })
  }

  for each in drawn_sales {
    (sold_on, pump) = (Int(each.on) % (on + scale.days_after + 1), "{each.pump + 1}")
    receipt = books.sales.count(other => other.date == day(sold_on) and other.pump == pump)
    (litres, price) = (Litres.units(each.millilitres), Price.units(each.price))
    books.sales.push(sale(sold_on, litres, price, buyers[each.buyer], pump, "{receipt}"))
  }

  books
}

// Each pump shows about 1,000 litres a day, and gives what its next test will measure if that's
// within a week. Both tanks are dipped exactly.
pub fn dipped_books_of(drawn_tests: [DrawnTest]) -> Records {
  var books = books_of(drawn_tests, [])
  var levels = Map<Text, Volume>()
  last_test = weeks.first_day + drawn_tests.sum(each => weeks.waits[each.wait])
  for on in 0..=last_test + weeks.days_after {
    for at, pump in pumps() {
      shown = Volume(900 + (on * 37 + at * 11) % 200)
      next = books.tests.first_where(
        each => each.pump == pump.name and day(on) <= each.date <= day(on + 6)
      )

      given = shown.mul_div_decimal(next?.measured_litres else 20, Volume(20), :down) else never
      levels.get_or_insert(pump.tank, 50_000_000) -= given
      books.sales.push(sale(on, shown, account: buyers[on % 3], pump: pump.name))
    }

    for tank, litres in levels { books.dips.push(Dip { date: day(on), tank, litres }) }
  }

  books
}

pub fn payments_of(drawn: [DrawnPayment], sales: [Sale]) -> List<Payment> {
  if sales.is_empty() { return [] }
  drawn.map(each => {
    Sale { date, pump, receipt, account, .. } = sales[Int(each.sale) % sales.size]
    Payment { date, pump, receipt, account, dollars: Dollars.units(Int(each.cents) + 1) }
  })
}
