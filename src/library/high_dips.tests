// Whole assessments of tanks whose dips all read a little high, as they do from a wrong chart.
import ./onset { Onset }
import ./records { Litres, Records, Volume }
import ./refunds { assess }
import ./helpers/exact { Seller, exact_books, fortnight, runs }
import ./helpers/findings { evidence_in, first_overstated, onset_in, range_holds }
import ./helpers/roadhouse { Roadhouse, Shape, Trade, noisy }
import ./helpers/samples { day, failed, passed }
import ./helpers/tank_changes { with_dips_reading, with_dips_rounded, with_leak }

// Each dip reads this many percent above the true level, to the nearest 10 litres.
fn reading_high(books: Records, percent: Int) -> Records {
  with_dips_rounded(with_dips_reading(books, 100 + percent), 10)
}

// The sales are 800 and 1,200 litres by turns. Rounded, each sound day seems to lose just 20.
fn two_percent_high(began: Int) -> Records {
  tests = [passed(1), passed(1, "2")] + runs(61, [19.4, 20])
  seller = Seller { faults: [(began, 61)], litres: [800, 1200] }
  deliveries = [14, 29, 44, 60].map(on => (on, Litres(15_000)))
  reading_high(exact_books([seller], tests, full: 20_000, deliveries: deliveries), 2)
}

test "dips that read 2% high still give the day" {
  books = two_percent_high(20)
  expect books.dips[..4].map(dip => dip.litres) == [20_400, 19_580, 18_360, 17_540]
  expect books.dips.last()?.litres == 21_690

  assessment = assess(books, fortnight, "1")
  expect assessment.evidence.finding is :clear(found) and found.day == day(20)
  expect assessment.corrections.size == 42 and assessment.statement.overcharge == 2520
}

fn is_found(books: Records, began: Int) -> Bool {
  onset_in(books) is some(found) and range_holds(found, first_overstated(books, began))
}

test "whenever the error began, rounding doesn't make high dips a leak that was mended then" {
  began = each(10..50)
  expect is_found(two_percent_high(began), began)
}

test "a leak that really was mended about then doesn't move the day, even with no deliveries" {
  books = exact_books([Seller { faults: [(30, 61)], litres: [800, 1200] }])
  expect onset_in(with_leak(books, each(20, 40), mended_on: each(29..=31)))?.day == day(30)
}

fn count_seeds(seeds: Int, holds: fn(Int) -> Bool) -> Int {
  List.filled_by(seeds, seed => seed).count(holds)
}

test "misread dips that also read high nearly always give clear evidence of a long error" {
  (reads_high, share, measured) = each((0.02, 0.015, Volume(19.7)), (0.03, 0.03, Volume(19.4)))
  site = Roadhouse { ..noisy, days: 240, onset: 160, share, reads_high }
  var clear = 0, within_range = 0
  for seed in 0..100 {
    books = Records { ..site.books(u64(seed)), tests: [passed(60), failed(240, measured)] }
    found = onset_in(books) else continue
    clear += 1
    if range_holds(found, day(160)) { within_range += 1 }
  }

  expect clear >= 99 and within_range >= 93
}

test "however the roadhouse trades, high dips neither hide an error nor make one up" {
  site = Roadhouse { ..noisy, reads_high: each(0.01, 0.03) }.shaped(each(Shape.all))
  found = count_seeds(40, seed => {
    is_found(Roadhouse { ..site, onset: 40 + seed }.books(u64(seed)), 40 + seed)
  })

  expect found >= 35
  expect count_seeds(
    40,
    seed => onset_in(Roadhouse { ..site, share: 0 }.books(u64(seed))) is not none,
  ) <= 1
}

test "whatever the seasons, high dips neither hide an error nor make one up, even with a leak" {
  season = each((0, 60), (20, 60), (70, 121), (100, 121))
  trades: List<Trade> = [Trade { least: 200, most: 400, season }]
  site = Roadhouse { trades, reads_high: 0.02, leak: each(0.0, 10.0), dip_noise: each(5.0, 20.0) }
  found = count_seeds(30, seed => {
    is_found(Roadhouse { ..site, onset: 30 + 2 * seed }.books(u64(seed)), 30 + 2 * seed)
  })

  // Once trade has fallen, the error is 9 litres a day. With rough dips, one that began about then
  // can't be told from the fall itself, and is weak.
  expect found >= if season == (0, 60) and site.dip_noise == 20 { 23 } else { 27 }
  expect count_seeds(
    30,
    seed => onset_in(Roadhouse { ..site, share: 0 }.books(u64(seed))) is not none,
  ) <= 1
}

test "with high dips too, the day that a leak was mended isn't taken for the onset" {
  (mended, began) = each((31, 100), (61, 90), (41, 110), (81, 30))
  site = Roadhouse { ..noisy, onset: began, reads_high: 0.02 }.shaped(:one_pump)
  found = count_seeds(30, seed => is_found(with_leak(site.books(u64(seed)), 60, mended), began))
  expect found >= 27
}

// With even sales and no deliveries, high dips as trade falls look just like a leak and an error.
// So does a leak as trade rises, like high dips and an error.
test "a change of trade isn't clear evidence when a leak and high dips fit alike" {
  (before, after, percent, leak) = each((1500, 500, 2, 0), (500, 2000, 0, 20))
  litres = List<Litres>.filled_by(62, on => Volume(if on < 30 { before } else { after }))
  books = reading_high(exact_books([Seller { faults: [], litres }], full: 100_000), percent)
  expect evidence_in(with_leak(books, Volume(leak))).finding == :weak(:no_clear_gain)
}

test "with no deliveries to tell them apart, a leak isn't taken for high dips and an error" {
  trades: List<Trade> = [Trade { least: 200, most: 400, season: each((70, 121), (100, 121)) }]
  site = Roadhouse { trades, share: 0, leak: 10, dip_noise: 20, full: 200_000 }
  expect count_seeds(100, seed => onset_in(site.books(u64(seed))) is not none) <= 1
}

test "a leak isn't taken for high dips and an error because the dockets are generous" {
  trades: List<Trade> = [Trade { least: 200, most: 400, season: each((0, 60), (70, 121)) }]
  site = Roadhouse { trades, share: 0, leak: 30, dip_noise: 20 }
  for seed in 0..30 {
    var books = site.books(u64(seed))
    for edit delivery in books.deliveries { delivery.litres -= 300 }
    expect onset_in(books) is none
  }
}
