// Writes the exact records of one pump from 1 January to 1 April, at a tank that takes deliveries.
// Day 32 is 1 February, day 60 is 1 March and day 91 is 1 April.
import ../records { Delivery, Dip, PositiveLitres, Pump, Records, Volume }
import ./samples { day, failed, passed, sale }

// The pump makes one sale a day to Bulloo, of 1,000 litres at $2.
pub data Quarter {
  began: Int = 32,
  measured: PositiveLitres = 19.4,  // what it gives for 20 litres from then on
  days_between_loads: Int = 3,      // Each delivery is 1,000 litres for each of them.
  leak: Int = 0,                    // litres a day
  percent_read: Int = 100,          // what each dip shows of the true level
  full: Volume = 30_000,            // the level on 1 January
}

pub fn Quarter.books(self) -> Records {
  pumps: List<Pump> = [Pump { name: "1", tank: "diesel" }]
  var books = Records { pumps, tests: [passed(1), failed(91, @measured), passed(91)] }
  var level = @full
  for on in 1..=91 {
    if on > 1 {
      books.sales.push(sale(on, 1000, account: "Bulloo", receipt: "{on - 1}"))
      level -= Volume(@leak) + if on < @began { Volume(1000) } else { @measured * 50 }
    }

    if on > 1 and (on - 1) % @days_between_loads == 0 {
      litres = Volume(1000 * @days_between_loads)
      books.deliveries.push(Delivery { date: day(on), tank: "diesel", litres })
      level += litres
    }

    read = Volume.units(level.units * @percent_read / 100)
    books.dips.push(Dip { date: day(on), tank: "diesel", litres: read })
  }

  books
}
