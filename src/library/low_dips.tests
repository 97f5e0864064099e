// Whole assessments of tanks whose dips all read a little low, as they do from a wrong chart.
import time
import ./refunds { assess }
import ./helpers/exact { fortnight }
import ./helpers/findings { evidence_in, onset_in }
import ./helpers/quarter { Quarter }
import ./helpers/roadhouse { Roadhouse, Shape, Trade, noisy }
import ./helpers/samples { day }
import ./helpers/tank_changes { with_weekly_dips }

test "dips that read low neither make up an old error nor hide a real one" {
  (percent_read, began, overcharge) = each((97, 89, 180), (97, 32, 3600), (100, 2, 5400))
  books = Quarter { began, percent_read, days_between_loads: 7 }.books()
  assessment = assess(books, fortnight, "1")
  expect assessment.evidence.finding is :clear(found) and found.day == day(began)
  expect assessment.statement.overcharge.units == overcharge * 100
}

test "with rough dips that read 3% low, an error in the last month is dated to within a week" {
  site = Roadhouse { ..noisy, days: 90, onset: 60, reads_high: -0.03, load: 7000 }.shaped(:one_pump)
  for seed in 0..100 {
    finding = evidence_in(site.books(u64(seed))).finding
    expect finding is :clear(found) and day(53) <= found.day <= day(67)
  }
}

type Day = Int where 2 <= it <= 92
type Percent = Int where 94 <= it <= 99
type DaysBetweenLoads = Int where 2 <= it <= 30
type Leak = Int where 0 <= it <= 50

test "with three deliveries or more, clear evidence from low dips has the right day" (
  began: Day,
  percent_read: Percent,
  days_between_loads: DaysBetweenLoads,
  leak: Leak,
) {
  books = Quarter { began, percent_read, days_between_loads, leak, full: 50_000 }.books()
  found = onset_in(books) else return

  // An error may have begun with a delivery that was set aside.
  follows_a_load = books.deliveries.any(each => each.date == day(began - 1))
  expect found.day == day(began) or follows_a_load and found.day == day(began - 1)
}

test "however the roadhouse trades, low dips neither make up an error nor move one" {
  shape = each(Shape.all)
  site = Roadhouse { ..noisy, reads_high: each(-0.015, -0.03) }.shaped(shape)
  var false_alarms = 0, misdated = 0, within_a_week = 0
  for seed in 0..40 {
    if onset_in(Roadhouse { ..site, share: 0 }.books(u64(seed))) is not none { false_alarms += 1 }
    found = onset_in(Roadhouse { ..site, onset: 50 + seed }.books(u64(seed))) else continue
    days_out = time.days_between(day(50 + seed), found.day).abs()
    if days_out <= 7 { within_a_week += 1 }
    if days_out > 20 { misdated += 1 }
  }

  // A pump that's seldom used leaves less evidence.
  expect false_alarms <= 1 and misdated == 0
  expect within_a_week >= if shape is :seldom_used { 32 } else { 39 }
}

test "low dips don't make up an error when trade changes at a leaking tank" {
  trades: List<Trade> = [Trade { least: 200, most: 400, season: each((0, 60), (70, 121)) }]
  site = Roadhouse { ..noisy, trades, share: 0, leak: 10, reads_high: -0.03, load: 7000 }
  onsets = List.filled_by(50, seed => onset_in(site.books(u64(seed))))
  expect onsets.count(found => found is not none) <= 2
}

test "low dips don't move an error when there's a delivery between every two" {
  for began in 15..=69 {
    site = Roadhouse {
      days: 91,
      onset: began,
      reads_high: -0.03,
      trades: [Trade {}],
      load: 3000,
      full: 9000,
    }

    books = with_weekly_dips(site.books(u64(began)))
    expect onset_in(books)?.day == day((began - 1) / 7 * 7 + 1)
  }
}

test "a few short dockets, or all of them dated a day early, aren't taken for low dips" {
  var short = Quarter { began: 2, days_between_loads: 7 }.books(), early = copy short
  for edit delivery in short.deliveries[..4] { delivery.litres += 300 }
  for edit delivery in early.deliveries {
    delivery.date = delivery.date.plus_days(-1) else panic("it's in 2026")
  }

  expect onset_in(short)?.day == day(2) and onset_in(early)?.day == day(2)
}
