// Whole assessments of records with missed dips. Day 31 is 31 January, and day 40 is 9 February.
import random
import ./onset { Onset }
import ./periods { Period }
import ./records { Litres, PositiveLitres, Records }
import ./refunds { Assessment, assess }
import ./helpers/exact { Seller, exact_books, fortnight, usual_tests }
import ./helpers/findings { evidence_in, onset_of, range_holds }
import ./helpers/samples { day, failed, passed }
import ./helpers/tank_changes { with_leak, without_dips }

fn faulty_from(began: Int) -> Records { exact_books([Seller { faults: [(began, 61)] }]) }

test "an error that began on any day of a gap is refunded from the gap's first day" {
  began = each(31..=44)
  assessment = assess(without_dips(faulty_from(began), 31, 43), fortnight, "1")
  expect assessment.corrections.size == 31 and assessment.statement.overcharge == 1860
  found = onset_of(assessment)
  expect found.day == day(31) and range_holds(found, day(began))
}

test "an error that began on the Monday after a missed weekend is refunded from the Saturday" {
  assessment = assess(without_dips(faulty_from(33), 31, 32), fortnight, "1")
  expect assessment.statement.overcharge == 1860
  found = onset_of(assessment)
  expect found.day == day(31) and range_holds(found, day(33))
}

test "an error that began after the gap isn't moved back" {
  assessment = assess(without_dips(faulty_from(45), 31, 43), fortnight, "1")
  expect assessment.corrections.size == 17 and assessment.statement.overcharge == 1020
  expect onset_of(assessment).day == day(45)
}

test "with no dip missed, the refund starts on the day itself" {
  assessment = assess(faulty_from(40), fortnight, "1")
  expect assessment.corrections.size == 22 and assessment.statement.overcharge == 1320
  expect onset_of(assessment).day == day(40)
}

test "a test that was passed in the gap still limits the refund" {
  var books = without_dips(faulty_from(40), 31, 43)
  books.tests.insert(1, passed(35))
  assessment = assess(books, fortnight, "1")
  expect assessment.period == Period { first: day(36), last: day(61) }
  expect assessment.corrections.size == 26 and assessment.statement.overcharge == 1560
}

test "an error that began in a gap that also ended an earlier fault is refunded from the repair" {
  tests = [failed(10), passed(12), failed(61), passed(61)]
  books = exact_books([Seller { faults: [(2, 12), (16, 61)] }], tests)
  expect assess(without_dips(books, 11, 20), fortnight, "1").period.first == day(13)
}

test "an error that began in a gap that was left out is refunded, though an idle day follows" {
  tests = usual_tests() + [passed(30, "2"), failed(32, pump: "2"), passed(32, "2")]
  var litres = List<Litres>.filled(62, 1000)
  litres[45] = 0
  sellers = [Seller { faults: [(40, 61)], litres }, Seller { pump: "2", faults: [(31, 32)] }]
  books = without_dips(exact_books(sellers, tests, full: 200_000), 31, 43)
  expect assess(books, fortnight, "1").period.first == day(31)
}

test "the range reaches back over a gap's idle days, to the day after the last sound sale" {
  var litres = List<Litres>.filled(62, 1000)
  for on in 38..=40 { litres[on] = 0 }
  books = without_dips(exact_books([Seller { faults: [(39, 61)], litres }]), 35, 39)
  found = onset_of(assess(books, fortnight, "1"))
  expect found.day == day(41) and found.earliest == day(38) and found.latest == day(41)
}

test "an error that began in the last gap is too brief to be sure of, and isn't the wrong size" {
  books = without_dips(faulty_from(each(48..=61)), 48, 60)
  expect evidence_in(books).finding == :weak(:too_brief)
}

test "a delivery among missed dips doesn't move the day" {
  books = exact_books([Seller { faults: [(40, 61)] }], deliveries: [(each(31, 39, 40, 44), 25_000)])
  assessment = assess(without_dips(books, 31, 43), fortnight, "1")
  expect onset_of(assessment).day == day(31) and assessment.statement.overcharge == 1860
}

test "a gap that runs past the failed test isn't used" {
  books = exact_books([Seller { faults: [(each(40, 55), 61)] }], last_dip: 65)
  expect evidence_in(without_dips(books, 56, 63)) == evidence_in(without_dips(books, 56, 65))
}

test "a slight error that's there from the first dip can't be told from drift" {
  tests = [passed(1), failed(61, 19.9)]
  books = exact_books([Seller { faults: [(2, 61)], measured: 19.9 }], tests)
  expect evidence_in(books).finding == :weak(:no_clear_gain)
}

type Day = Int where 2 <= it <= 61
type Length = Int where 0 <= it <= 20
data Run { first: Day, length: Length }
type Gaps = List<Run> where it.size <= 6

table Trade | litres: Litres {
  busy      | 3000
  usual     | 1000
  quiet     | 40
  shut      | 0
}

type Week = [Trade; 7]

// What the faulty pump gives for 20 litres.
table Error | measured: PositiveLitres {
  slight    | 19.9
  small     | 19.7
  usual     | 19.4
  large     | 18
  gross     | 10
}

type Deliveries = List<(Day, u16)> where it.size <= 8

// A pump's error, and what else goes on at its tank. It fails its test on day 61.
data Site {
  began: Day,
  error: Error,
  week: Week,
  deliveries: Deliveries,
  days_after_test: Length,  // for which the dips and sales go on
  is_mended: Bool,          // on the day of the failed test
}

fn Site.seller(self) -> Seller {
  Seller {
    faults: [(@began, if @is_mended { 61 } else { 99 })],
    litres: selling(@week),
    measured: @error.measured,
  }
}

fn Site.moves_fuel(self, on: Int) -> Bool {
  @seller().litres_on(on) > 0
    or @deliveries.any(((came_on, litres)) => came_on == on and litres > 0)
}

fn Site.last_tests(self) -> List<records.PumpTest> {
  if @is_mended { [failed(61, @error.measured), passed(61)] } else { [failed(61, @error.measured)] }
}

fn Site.books(self, sellers: [Seller], tests: List<records.PumpTest>) -> Records {
  deliveries = @deliveries.map(((on, litres)) => (Int(on), Litres(litres)))
  exact_books(
    sellers,
    tests,
    full: 400_000,
    last_dip: 61 + @days_after_test,
    deliveries: deliveries,
  )
}

fn Seller.would_keep_15_litres(self, on: Int) -> Bool {
  @litres_on(on).units * (20_000 - @measured.units) / 20_000 >= 15_000
}

fn days(first: Int, last: Int) -> List<Int> { List.filled_by(last - first + 1, at => first + at) }

fn selling(week: Week) -> List<Litres> { week.map(trade => trade.litres) }

fn with_gaps(take books: Records, gaps: [Run]) -> Records {
  for gap in gaps {
    books = without_dips(books, gap.first, gap.first + gap.length)
  }

  books
}

test "wherever dips are missed, exact records date an error from the day after the last dip before it" (
  site: Site,
  gaps: Gaps,
) {
  (began, seller) = (site.began, site.seller())
  books = with_gaps(site.books([seller], [passed(1)] + site.last_tests()), gaps)
  dipped = days(1, 61).filter(on => books.dips.any(dip => dip.date == day(on)))
  first_overstated = days(began, 61).first_where(on => seller.litres_on(on) > 0) else return
  dip_before = dipped.last_where(on => on < first_overstated) else panic("day 1 is dipped")

  assessment = assess(books, fortnight, "1")
  :clear(found) = assessment.evidence.finding else {
    // Only a shortage of dips, or of fuel sold between them, can make exact records weak.
    last_dip = dipped[dipped.size - 1]
    busy = days(1, dipped.size - 1)
      .filter(at => days(dipped[at - 1] + 1, dipped[at]).any(on => site.moves_fuel(on)))
      .map(at => dipped[at])

    // A small error also needs a day of sound sales before it, to be told from the tank's drift.
    is_small = site.error is :slight | :small
    expect busy.count(on => day(on) >= books.sales[0].date) < 7
      or busy.count(on => on >= first_overstated) < 3
      or days(began, last_dip).all(on => not seller.would_keep_15_litres(on))
      or (is_small and days(2, dip_before).all(on => not seller.would_keep_15_litres(on)))
    return
  }

  expect found.day == day(dip_before + 1) and assessment.period.first <= found.day
  expect range_holds(found, day(first_overstated))

  // It may have begun on an idle day, before any sale could show it.
  if not (dipped.has(began - 1) and dipped.has(began)) { expect range_holds(found, day(began)) }
}

type Leak = Int where 1 <= it <= 2000  // in tenths of a litre a day

fn expect_leak_changes_nothing(site: Site, gaps: [Run], leak: Leak) {
  seller = site.seller()
  first_overstated = days(site.began, 61).first_where(on => seller.litres_on(on) > 0) else return
  tight = site.books([seller], [passed(1)] + site.last_tests())
  books = with_gaps(with_leak(tight, records.Volume.units(leak * 100)), gaps)
  dip_before = days(1, first_overstated - 1)
      .last_where(on => books.dips.any(dip => dip.date == day(on)))
    else panic("day 1 is dipped")

  assessment = assess(books, fortnight, "1")
  expect assessment.evidence.set_aside.is_empty()
  if assessment.evidence.finding is :clear(found) {
    expect found.day == day(dip_before + 1) and assessment.period.first <= found.day
  } else {
    // A leak can hide an error only if the tank saw too few sound spans to measure the leak by,
    // or too little of the error.
    sound_days = days(2, dip_before).filter(on => seller.would_keep_15_litres(on))
    last_dip = books.dips.last_where(dip => dip.date <= day(61)) else panic("day 1 is dipped")
    expect evidence_in(with_gaps(tight, gaps)).finding is :weak(_)
      or Set.of(sound_days.map(on => books.dips.count(dip => dip.date < day(on)))).size < 2
      or days(site.began, 61)
        .all(on => day(on) > last_dip.date or not seller.would_keep_15_litres(on))
  }
}

test "a steady leak moves no error's day, wherever dips are missed and fuel is delivered" (
  site: Site,
  gaps: Gaps,
  leak: Leak,
) {
  expect_leak_changes_nothing(site, gaps, leak)
}

// Drawn sites lean toward early errors and tiny deliveries, so these are spread evenly.
test "a steady leak moves no error's day at busy sites either" {
  var rng = random.new(1)
  for _ in 0..1000 {
    var week = [Trade.usual; 7]
    for edit trade in week { trade = Trade.all[rng.below(Trade.all.size)] }
    site = Site {
      began: rng.between(2, 61),
      error: Error.all[rng.below(Error.all.size)],
      week,
      deliveries: List.filled_by(rng.below(9), _ => (rng.between(2, 61), u16(rng.below(20_000)))),
      days_after_test: 0,
      is_mended: true,
    }

    gaps =
      List.filled_by(rng.below(4), _ => Run { first: rng.between(2, 61), length: rng.below(21) })
    expect_leak_changes_nothing(site, gaps, rng.between(1, 2000).ceil_div(rng.between(1, 20)))
  }
}

// The pump is faulty through these days, and is tested on the day before and on the last of them.
fn fault_during(run: Run, pump: Str) -> (List<(Int, Int)>, List<records.PumpTest>) {
  last = min(run.first + run.length, 60)
  ([(run.first, last)], [passed(run.first - 1, pump), failed(last, pump: pump), passed(last, pump)])
}

test "whatever is left out of the search, missed dips cost no buyer their refund" (
  site: Site,
  gaps: Gaps,
  earlier_fault_ends: Day?,
  others_fault: Run?,
  leak: Leak?,
) {
  var ours = site.seller(), tests = [passed(1)] + site.last_tests()
  if earlier_fault_ends is some(ended) and ended < site.began {
    ours.faults.push((2, ended))
    tests = [failed(ended, ours.measured), passed(ended)] + site.last_tests()
  }

  var theirs = Seller { pump: "2", faults: [] }
  if others_fault is some(run) {
    (faults, their_tests) = fault_during(run, "2")
    theirs.faults = faults
    tests.append(their_tests)
  }

  books = with_leak(site.books([ours, theirs], tests), records.Volume.units((leak else 0) * 100))
  missed = assess(with_gaps(books, gaps), fortnight, "1")
  if missed.evidence.finding is :weak(_) { return }
  for each in assess(books, fortnight, "1").corrections {
    if each.sale.date >= day(site.began) { expect missed.period.covers(each.sale.date) }
  }
}
