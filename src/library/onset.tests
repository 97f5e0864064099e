import random
import ./records { Litres, Records, Volume }
import ./helpers/exact { Seller, exact_books }
import ./helpers/findings { evidence_in, first_overstated, onset_in, range_holds }
import ./helpers/roadhouse { Roadhouse, Shape, Trade, noisy }
import ./helpers/samples { day, failed, passed }
import ./helpers/tank_changes { with_dips_rounded, with_leak, with_stray_litres }

test "exact records give the exact day" {
  began = each(2, 35, 70, 118)
  found = onset_in(Roadhouse { onset: began, drift: each(0.0, -0.02) }.books())
  expect found?.day == day(began) and found?.earliest == day(began) and found?.latest == day(began)
}

test "noisy records give the day to within a week, and the range nearly always holds it" {
  var within_range = 0
  for seed in 0..100 {
    :clear(found) = evidence_in(noisy.books(u64(seed))).finding else panic("seed {seed} is weak")
    expect day(63) <= found.day <= day(77)
    if range_holds(found, day(70)) { within_range += 1 }
  }

  expect within_range >= 95
}

test "however the roadhouse trades, exact records give the day of the first overstated sale" {
  began = each(60..67)
  books = Roadhouse { onset: began, drift: -0.002 }.shaped(each(Shape.all)).books()
  expect onset_in(books)?.day == first_overstated(books, began)
}

test "however the roadhouse trades, noisy records nearly always give a range that holds the day" {
  shape = each(Shape.all)
  var clear = 0, within_range = 0, within_a_week = 0
  for seed in 0..100 {
    began = 30 + seed % 60
    books = Roadhouse { ..noisy, onset: began }.shaped(shape).books(u64(seed))
    found = onset_in(books) else continue
    shown = first_overstated(books, began)
    clear += 1
    if range_holds(found, shown) { within_range += 1 }
    if time.days_between(shown, found.day).abs() <= 7 { within_a_week += 1 }
  }

  // A pump that's seldom used leaves less evidence.
  expect clear >= if shape is :seldom_used { 97 } else { 100 }
  expect within_a_week >= if shape is :seldom_used { 90 } else { 99 }
  expect within_range >= 93
}

test "however the roadhouse trades, noise alone is hardly ever taken for an onset" {
  shape = each(Shape.all)
  site = Roadhouse { ..noisy, share: 0 }.shaped(shape)
  var false_alarms = 0
  for seed in 0..100 {
    if onset_in(site.books(u64(seed))) is not none { false_alarms += 1 }
  }

  // With a pump that's used on two days a week, about 3 sites in 1,000 show an onset by chance.
  expect false_alarms <= if shape is :seldom_used { 1 } else { 0 }
}

test "dips that are rounded to 100 litres don't show a gain in an idle tank that has none" {
  seller = Seller { faults: [], litres: [1025, 0, 0, 0, 0, 0, 1025] }
  books = with_dips_rounded(exact_books([seller], first_dip: -30, full: 70_040), 100)
  expect evidence_in(books) == Evidence { finding: :weak(:no_clear_gain), set_aside: [] }
}

// Keeps about one dip in seven, on no regular day.
fn with_few_dips(take books: Records, seed: u64) -> Records {
  var rng = random.new(seed + 1000)
  books.dips.retain(_ => rng.below(7) == 0)
  books
}

test "with about one dip a week, the range still nearly always holds the day" {
  var clear = 0, within_range = 0
  for seed in 0..200 {
    began = 40 + seed % 40
    site = Roadhouse { ..noisy, onset: began, share: 0.015, dip_noise: 25 }
    books = Records { ..site.books(u64(seed)), tests: [passed(0), failed(120, 19.7)] }
    found = onset_in(with_few_dips(books, u64(seed))) else continue
    clear += 1
    if range_holds(found, day(began)) { within_range += 1 }
  }

  expect within_range * 100 >= clear * 95
  expect clear >= 180
}

test "noise alone isn't taken for an onset" {
  site = each(
    noisy,
    Roadhouse { ..noisy, dip_noise: 150 },
    Roadhouse { ..noisy, daily_noise: 50 },
    Roadhouse { ..noisy, docket_noise: 300 },
  )

  for seed in 0..50 {
    expect onset_in(Roadhouse { ..site, share: 0 }.books(u64(seed))) is none
  }
}

test "a tank that balances, or starts to lose fuel, shows no gain" {
  books = Roadhouse { share: each(0.0, -0.03) }.books()
  expect evidence_in(books).finding == :weak(:no_clear_gain)
}

test "a gain that doesn't match the failed test is weak" {
  expect evidence_in(Roadhouse { share: each(0.014, 0.061) }.books()).finding == :weak(:wrong_size)
  expect onset_in(Roadhouse { share: each(0.016, 0.059) }.books())?.day == day(70)
}

test "a gain in only the last two days is weak" {
  expect evidence_in(Roadhouse { onset: 119 }.books()).finding == :weak(:too_brief)
}

test "it takes eight dips" {
  expect evidence_in(Roadhouse { days: 6, onset: 4 }.books()).finding == :weak(:too_few_dips)
  expect onset_in(Roadhouse { days: 7, onset: 4 }.books())?.day == day(4)
}

test "idle days count neither toward the eight dips nor toward how long a gain has lasted" {
  litres: List<Litres> = [1000, 0, 0, 0, 0, 0, 0]
  weekly = exact_books([Seller { faults: [(50, 61)], litres }])
  expect evidence_in(weekly).finding == :weak(:too_brief)

  six_weeks = exact_books([Seller { faults: [(40, 61)], litres }], first_dip: 15)
  expect evidence_in(six_weeks).finding == :weak(:too_few_dips)
}

test "the policy says how strong the evidence has to be" {
  strict = Policy { default_days: 30, min_strength: 1000 }
  expect evidence_in(noisy.books(), strict).finding == :weak(:no_clear_gain)
}

test "an error that's there from the first dip may be older" {
  found = onset_in(Roadhouse { onset: -50, passed_on: -100 }.books())
  expect found?.day == day(1) and found?.earliest is none
}

test "the day that trade picked up at a leaking tank isn't taken for the onset" {
  litres = List<Litres>.filled_by(62, on => if on < 50 { 300 } else { 1200 })
  books = with_leak(exact_books([Seller { faults: [(30, 61)], litres }]), 10)
  expect onset_in(books)?.day == day(30)
}

test "whatever the leak and the seasons, the day is found, and the range nearly always holds it" {
  leak = each(3.0, 10.0, 30.0, 100.0)
  season = each((0, 0), (0, 40), (20, 60), (70, 110), (100, 121))
  trades: List<Trade> = [Trade { least: 200, most: 400, season }]
  var within_range = 0, within_a_week = 0
  for seed in 0..50 {
    began = 30 + seed
    site = Roadhouse { onset: began, leak, trades, dip_noise: 5, docket_noise: 10 }
    found = onset_in(site.books(u64(seed))) else continue
    if range_holds(found, day(began)) { within_range += 1 }
    if time.days_between(day(began), found.day).abs() <= 7 { within_a_week += 1 }
  }

  expect within_range >= 47 and within_a_week >= 47
}

test "the day that a leak was mended isn't taken for the onset" {
  leak: Volume = each(30, 60)
  (mended, began) = each((30, 100), (60, 90), (40, 110), (80, 30))
  var within_range = 0
  for seed in 0..30 {
    books = Roadhouse { ..noisy, onset: began }.shaped(:one_pump).books(u64(seed))
    found = onset_in(with_leak(books, leak, mended)) else continue
    if range_holds(found, day(began)) { within_range += 1 }
  }

  // At 30 litres the two steps are the same size, so now and then they're taken for each other.
  expect within_range >= if leak == 30 { 24 } else { 27 }
}

test "a mistyped first dip doesn't date an older error from the day that it spoils" {
  found = onset_in(with_stray_litres(exact_books([Seller { faults: [(1, 61)] }]), 2, 9000))
  expect found?.day == day(3) and found?.earliest is none
}

test "an error that began among missed or mistyped dips is dated from the first of those days" {
  var gap = Roadhouse {}.books(), mistyped = Roadhouse {}.books()
  gap.dips.retain(dip => dip.date != day(69) and dip.date != day(70))
  mistyped.dips[70].litres += 9000
  expect onset_in(gap)?.day == day(69)
  expect onset_in(mistyped)?.day == day(70)
}

test "the tank's behavior long before the pass, or in an earlier fault, is left out" {
  var books = Roadhouse { days: 200, onset: 170 }.books()
  for edit each in books.sales {
    if each.date <= day(60) { each.litres += 50 }
  }

  books.tests = each([passed(150), failed(200)], [failed(58), passed(60), failed(200)])
  evidence = evidence_in(books)
  expect evidence.set_aside.is_empty() and onset_in(books)?.day == day(170)
}

test "dips after the failed test are left out" {
  books = Records { ..Roadhouse {}.books(), tests: [failed(69)] }
  expect evidence_in(books).finding == :weak(:no_clear_gain)
}

test "dips from before the first sale are left out" {
  var books = Roadhouse { onset: 100 }.books()
  books.sales.retain(each => each.date >= day(80))
  expect evidence_in(books).set_aside.is_empty() and onset_in(books)?.day == day(100)
}

test "another pump's fault isn't taken for this one's" {
  var books = Roadhouse { onset: 100 }.books()
  for edit each in books.sales {
    if each.pump == "2" and day(30) <= each.date <= day(80) { each.litres += 40 }
  }

  // Once pump 2 is mended, the tank speaks for pump 1 alone.
  mended = books.tests + [passed(0, "2"), failed(78, pump: "2"), passed(80, "2")]
  expect onset_in(Records { ..books, tests: mended })?.day == day(100)

  both_failed = books.tests + [passed(0, "2"), failed(120, pump: "2")]
  expect evidence_in(Records { ..books, tests: both_failed }).finding == :weak(:other_suspect)
}

test "a fault on another tank, or after a later pass, leaves the evidence alone" {
  var books = Roadhouse {}.books()
  books.sales.append(List.filled_by(120, on => samples.sale(on, pump: "3")))
  books.tests.append([failed(120, pump: "3"), passed(120, "2"), failed(200, pump: "2")])
  expect onset_in(books)?.day == day(70)
}
