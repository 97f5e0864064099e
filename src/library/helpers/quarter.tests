// The exact records that many cases start from: one pump, alone on its tank, from 1 January to 1
// April. Day 32 is 1 February, day 60 is 1 March and day 91 is 1 April.
import ../records { Litres, PositiveLitres, Records, Volume }
import ./exact { Seller, exact_books }
import ./samples { failed, passed }
import ./tank_changes { with_dips_reading, with_leak }

// The pump makes one sale a day to Bulloo, of 1,000 litres at $2. It fails on the last day.
pub data Quarter {
  began: Int = 32,
  measured: PositiveLitres = 19.4,  // what it gives for 20 litres from then on
  days_between_loads: Int? = 3,     // Each delivery is 1,000 litres for each of them.
  leak: Int = 0,                    // litres a day
  percent_read: Int = 100,          // what each dip shows of the true level
  full: Litres = 30_000,            // the level on 1 January
}

// The tank holds 300,000 litres at first, and takes no delivery in the quarter.
pub const undelivered = Quarter { days_between_loads: none, full: 300_000 }

pub fn Quarter.books(self) -> Records {
  seller = Seller { faults: [(@began, 91)], measured: @measured }
  tests = [passed(1), failed(91, @measured), passed(91)]
  var books = exact_books([seller], tests, full: @full, last_dip: 91, deliveries: @loads())
  books.pumps.retain(pump => pump.name == seller.pump)
  with_dips_reading(with_leak(books, Volume(@leak)), @percent_read)
}

fn Quarter.loads(self) -> List<(Int, Litres)> {
  days = @days_between_loads else return []
  List.filled_by(90 / days, at => (1 + (at + 1) * days, Litres(1000 * days)))
}
