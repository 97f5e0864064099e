// Writes the records of a tank whose every figure is exact, so that tests can expect exact answers.
import ../records { Delivery, Dip, Litres, Policy, PositiveLitres, PumpTest, Records, Volume }
import ./samples { day, failed, passed, pumps, sale }

pub const fortnight = Policy { default_days: 14 }

// A pump passes on 1 January, and fails by 3% and passes again on 2 March.
pub fn usual_tests(pump: Str = "1") -> List<PumpTest> {
  [passed(1, pump), failed(61, pump: pump), passed(61, pump)]
}

// A pump's tests on one day, each given by what it measured for 20 litres. Only 20 is a pass.
pub fn runs(on: Int, measures: List<PositiveLitres>, pump: Str = "1") -> List<PumpTest> {
  measures.map(measure => if measure == 20 { passed(on, pump) } else { failed(on, measure, pump) })
}

// A pump that makes one sale a day to Bulloo, at $2 a litre.
pub data Seller {
  pump: Text = "1",
  faults: List<(Int, Int)>,         // the first and last days on which it overstates
  litres: List<Litres> = [1000],    // each day's sale, in a cycle, where 0 is a day with no sale
  measured: PositiveLitres = 19.4,  // what it gives for 20 litres while it overstates
}

pub fn Seller.litres_on(self, on: Int) -> Litres { @litres[on.floor_mod(@litres.size)] }

// The tank is dipped every day, by default up to 2 March, and the sales begin on the day after the
// first dip. Receipts are numbered by the day, from 1. Each delivery is a day and its litres.
pub fn exact_books(
  sellers: [Seller],
  tests: List<PumpTest> = usual_tests(),
  first_dip: Int = 1,
  full: Litres = 70_000,
  last_dip: Int = 61,
  deliveries: [(Int, Litres)] = [],
) -> Records {
  var books = Records { pumps: pumps(), tests }, level: Volume = full
  books.dips.push(Dip { date: day(first_dip), tank: "diesel", litres: full })
  for on in first_dip + 1..=last_dip {
    receipt = "{on - first_dip}"
    for seller in sellers {
      shown = seller.litres_on(on)
      if shown == 0 { continue }
      is_faulty = seller.faults.any(((first, last)) => first <= on <= last)
      level -= if is_faulty {
        Volume.units(shown.units * seller.measured.units / 20_000)
      } else {
        shown
      }

      books.sales.push(sale(on, shown, account: "Bulloo", pump: seller.pump, receipt: receipt))
    }

    for (came_on, litres) in deliveries {
      if came_on != on { continue }
      level += litres
      books.deliveries.push(Delivery { date: day(on), tank: "diesel", litres })
    }

    books.dips.push(Dip { date: day(on), tank: "diesel", litres: level })
  }

  books
}
