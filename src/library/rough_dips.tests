// Whole assessments of tanks that are often quiet, whose dips keep their error from day to day.
import ./onset { Evidence }
import ./records { Policy, Records, Volume }
import ./refunds { assess }
import ./helpers/findings { evidence_in, first_overstated, onset_in, range_holds }
import ./helpers/roadhouse { Roadhouse, Trade }
import ./helpers/samples { day }
import ./helpers/tank_changes { with_dips_rounded }

type Dipping = to_100_litres | to_a_mark_on_the_stick | copied_on_idle_days

fn with_idle_dips_copied(take books: Records) -> Records {
  for at in 1..books.dips.size {
    date = books.dips[at].date
    if not books.sales.any(sale => sale.date == date) {
      books.dips[at].litres = books.dips[at - 1].litres
    }
  }

  books
}

fn books_of(site: Roadhouse, dipping: Dipping, seed: Int) -> Records {
  dip_noise = if dipping is :copied_on_idle_days { 30.0 } else { 0.0 }
  books = Roadhouse { ..site, dip_noise }.books(u64(seed))
  match dipping {
    :to_100_litres => with_dips_rounded(books, 100)
    :to_a_mark_on_the_stick => with_dips_rounded(books, 113.7)
    :copied_on_idle_days => with_idle_dips_copied(books)
  }
}

// A trickle is from a second pump, and is too little for a day's dip to show.
type Custom = varied | with_a_trickle | always_the_same

fn trades_of(custom: Custom, idle_days_a_week: Int, seed: Int) -> List<Trade> {
  match custom {
    :varied => [Trade { idle_days_a_week }]
    :with_a_trickle => [Trade { idle_days_a_week }, Trade { least: 5, most: 20 }]
    :always_the_same => [Trade { idle_days_a_week, least: 900 + 7 * seed, most: 900 + 7 * seed }]
  }
}

test "however quiet the tank, rough dips aren't taken for an onset or a mistake" {
  (custom, idle_days, dipping) = (each(Custom.all), each(0, 2, 4, 5, 6), each(Dipping.all))
  var false_alarms = 0, set_aside = 0
  for seed in 0..40 {
    site = Roadhouse { share: 0, trades: trades_of(custom, idle_days, seed) }
    evidence = evidence_in(books_of(site, dipping, seed))
    if evidence.finding is :clear(_) { false_alarms += 1 }
    set_aside += evidence.set_aside.size
  }

  // If each sale is very nearly a whole number of marks, the dips look exact until they skip one.
  expect false_alarms <= if custom is :always_the_same { 1 } else { 0 }
  expect set_aside <= 10
}

test "however quiet the tank, rough dips nearly always give a range that holds the day" {
  (custom, idle_days, dipping) = (each(Custom.all), each(0, 2, 4, 5, 6), each(Dipping.all))
  var clear = 0, outside_range = 0
  for seed in 0..40 {
    trades = trades_of(custom, idle_days, seed)
    books = books_of(Roadhouse { onset: 40 + seed, trades }, dipping, seed)
    found = onset_in(books) else continue
    clear += 1
    if not range_holds(found, first_overstated(books, 40 + seed)) { outside_range += 1 }
  }

  expect clear >= 30 and outside_range <= 2
}
