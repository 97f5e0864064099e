// Simulates a roadhouse whose pump 1 starts to overstate on a known day.
import random
import ./records { Delivery, Dip, Litres, Records, Sale, Volume }
import ./samples { day, failed, passed, pumps, sale }

pub data Roadhouse {
  days: Int = 120,  // The pump fails its test by 3% on the last day.
  passed_on: Int = 0,
  onset: Int = 70,
  share: F64 = 0.03,   // what pump 1 really leaves in the tank, from the onset on
  drift: F64 = 0,      // the tank's gain for each litre sold
  dip_noise: F64 = 0,  // standard deviations, in litres
  docket_noise: F64 = 0,
  daily_noise: F64 = 0,
}

// Sticks that are read to about 20 litres, dockets that are a little off, and some evaporation.
pub const noisy = Roadhouse { drift: -0.002, dip_noise: 20, docket_noise: 30, daily_noise: 3 }

fn litres(amount: F64) -> Litres {
  Volume.from_float(amount, :half_up) else panic("it's finite")
}

// Each of the tank's two pumps sells 400 to 1,600 litres a day.
pub fn Roadhouse.books(self, seed: u64 = 1) -> Records {
  var rng = random.new(seed), level = 20_000.0
  var dips = List<Dip>(), deliveries = List<Delivery>(), sales = List<Sale>()
  for on in 0..=@days {
    for pump in ["1", "2"] {
      shown = F64(rng.between(400, 1600))
      kept = if pump == "1" and on >= @onset { @share } else { 0.0 }
      level -= shown * (1 - kept - @drift)
      sales.push(sale(on, litres(shown), pump: pump))
    }

    if level < 8000 {
      level += 15_000 + @docket_noise * rng.normal()
      deliveries.push(Delivery { date: day(on), tank: "diesel", litres: 15_000 })
    }

    level += @daily_noise * rng.normal()
    read = litres(level + @dip_noise * rng.normal())
    dips.push(Dip { date: day(on), tank: "diesel", litres: read })
  }

  Records { pumps: pumps(), tests: [passed(@passed_on), failed(@days)], dips, deliveries, sales }
}
