// Simulates a roadhouse whose pump 1 starts to overstate on a known day.
import random
import ../records { Delivery, Dip, Litres, Pump, Records, Sale, Volume }
import ./samples { day, failed, passed, sale }

// How a pump is used. Each of its sales is from `least` to `most` litres.
pub data Trade {
  sales_a_day: Int = 1,
  least: Int = 400,
  most: Int = 1600,
  idle_days_a_week: Int = 0,
  // From the first day until the second, sales are four times as large.
  season: (Int, Int) = (0, 0),
}

pub data Roadhouse {
  days: Int = 120,  // The pump fails its test by 3% on the last day.
  passed_on: Int = 0,
  onset: Int = 70,
  share: F64 = 0.03,    // what pump 1 really leaves in the tank, from the onset on
  drift: F64 = 0,       // the tank's gain for each litre sold
  leak: F64 = 0,        // the litres that it loses each day, whatever is sold
  reads_high: F64 = 0,  // the share of the level that a wrong chart adds to each dip
  dip_noise: F64 = 0,   // standard deviations, in litres
  docket_noise: F64 = 0,
  daily_noise: F64 = 0,
  trades: List<Trade> = [Trade {}, Trade {}],  // one for each of the tank's pumps, from pump 1 on
  load: Int = 15_000,                          // the litres in a delivery
  full: F64 = 20_000,                          // the tank's level at first
}

// Sticks that are read to about 20 litres, dockets that are a little off, and some evaporation.
pub const noisy = Roadhouse { drift: -0.002, dip_noise: 20, docket_noise: 30, daily_noise: 3 }

const cars = Trade { sales_a_day: 20, least: 10, most: 90 }

// Ways of trading, other than two pumps that each make one large sale a day.
pub type Shape = one_pump | many_cars | five_pumps | shut_on_weekends | seldom_used | truck_stop

pub fn Roadhouse.shaped(self, shape: Shape) -> Roadhouse {
  trades: List<Trade> = match shape {
    :one_pump => [Trade {}]
    :many_cars => [cars, cars]
    :five_pumps => [cars, Trade {}, Trade {}, Trade {}, Trade {}]
    :shut_on_weekends => List.filled(2, Trade { idle_days_a_week: 2 })
    :seldom_used => [Trade { idle_days_a_week: 5 }, Trade {}]
    :truck_stop => List.filled(3, Trade { sales_a_day: 4 })
  }

  // A truck stop takes a delivery or two on most days.
  Roadhouse { ..self, trades, load: if shape is :truck_stop { 10_000 } else { @load } }
}

fn litres(amount: F64) -> Litres {
  Volume.from_float(amount, :half_up) else panic("it's finite")
}

pub fn Roadhouse.books(self, seed: u64 = 1) -> Records {
  var rng = random.new(seed), level = @full
  var dips = List<Dip>(), deliveries = List<Delivery>(), sales = List<Sale>()
  for on in 0..=@days {
    for at, trade in @trades {
      if on % 7 < trade.idle_days_a_week { continue }
      kept = if at == 0 and on >= @onset { @share } else { 0.0 }
      scale = if trade.season.0 <= on < trade.season.1 { 4 } else { 1 }
      for receipt in 0..trade.sales_a_day {
        shown = F64(rng.between(trade.least, trade.most) * scale)
        level -= shown * (1 - kept - @drift)
        sales.push(sale(on, litres(shown), pump: "{at + 1}", receipt: "{receipt}"))
      }
    }

    while level < 8000 {
      level += F64(@load) + @docket_noise * rng.normal()
      deliveries.push(Delivery { date: day(on), tank: "diesel", litres: Volume(@load) })
    }

    level += @daily_noise * rng.normal() - @leak
    read = litres(level * (1 + @reads_high) + @dip_noise * rng.normal())
    dips.push(Dip { date: day(on), tank: "diesel", litres: read })
  }

  // The last pump draws from another tank, and sells nothing.
  var pumps = List.filled_by(@trades.size, at => Pump { name: "{at + 1}", tank: "diesel" })
  pumps.push(Pump { name: "{@trades.size + 1}", tank: "unleaded" })
  Records { pumps, tests: [passed(@passed_on), failed(@days)], dips, deliveries, sales }
}
