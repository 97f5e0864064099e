import time { Date }
import ./records { PositiveLitres, PumpTest }
import ./helpers/histories { DrawnTest }
import ./helpers/roadhouse { Roadhouse }
import ./helpers/samples { day, failed, passed, pumps, sale }

const policy = Policy { default_days: 30 }

// Pumps 1 and 2 each sell $200 of fuel on every day from 1 to 120. There are no dips.
fn books_with(tests: List<PumpTest>) -> Records {
  var sales = List<Sale>()
  for on in 1..=120 { sales.append([sale(on), sale(on, pump: "2")]) }
  Records { pumps: pumps(), tests, sales }
}

// The first and last days on which a sale was corrected.
fn corrected_days(tests: List<PumpTest>, default_days: Int = 30) -> (Date, Date)? {
  corrected = assess(books_with(tests), Policy { default_days }, "1").corrections
  ((try corrected.first()).sale.date, (try corrected.last()).sale.date)
}

test "the default period ends on the day of the failed test" {
  assessment = assess(books_with([passed(1), failed(100), passed(100)]), policy, "1")
  expect assessment.period == Period { first: day(71), last: day(100) }
  expect assessment.corrections.size == 30
  expect assessment.corrections.all(each => each.sale.pump == "1")
  expect assessment.statement.overcharge == 180
}

test "the period starts on the day after the last passed test at the earliest" {
  expect corrected_days([passed(70), failed(100), passed(100)]) == (day(71), day(100))
  expect corrected_days([passed(71), failed(100), passed(100)]) == (day(72), day(100))
  expect corrected_days([passed(1), passed(90), failed(100), passed(100)]) == (day(91), day(100))
  expect corrected_days([passed(100), failed(100), passed(100)]) == (day(71), day(100))
  expect corrected_days([failed(100, 21), failed(100), passed(100)]) is none
}

test "sales after the failed test are corrected until the retest" {
  expect corrected_days([failed(100), passed(104)]) == (day(71), day(104))
  expect corrected_days([failed(100)]) == (day(71), day(120))
}

test "a default period can be one day, or longer than the calendar" {
  expect corrected_days([failed(100), passed(100)], 1) == (day(100), day(100))
  expect corrected_days([failed(100), passed(100)], Int.max_value()) == (day(1), day(100))
}

test "a test on the calendar's last day is refused" {
  date = Date { year: 9999, month: 12, day: 31 }
  tests = [PumpTest { ..failed(1, 21), date }, PumpTest { ..failed(1), date }]
  expect corrected_days(copy tests) fails periods.NoNextDay { .. }
}

test "each sale is refunded at its own price, to its own buyer" {
  sales = [
    sale(99, price: 3, account: "Bulloo"),
    sale(80, price: 1.5, account: "Bulloo"),
    sale(90, price: 2.5),
    sale(90, price: 2.5, account: "Arkaroo", pump: "2"),
  ]

  assessment = assess(Records { pumps: pumps(), tests: [failed(100)], sales }, policy, "1")
  expect assessment.corrections.map(each => each.refund) == [9, 4.5, 7.5]
  expect assessment.statement.credits.keys() == ["Bulloo"]
  expect assessment.statement.credits.values() == [13.5]
  expect assessment.statement.unidentified == 7.5
}

test "bad records and unknown pumps are refused" {
  books = books_with([failed(100)])
  expect assess(books, policy, "9") fails records.BadRecords.unknown_pump("9")
  expect assess(
    Records { ..books, sales: [sale(99), sale(99)] },
    policy,
    "1",
  ) fails records.BadRecords.repeated_sale("1", _, "A")
}

fn first_day(site: Roadhouse) -> Date { assess(site.books(), policy, "1").period.first }

test "clear evidence replaces the default period, whether it's longer or shorter" {
  began = each(40, 110)
  assessment = assess(Roadhouse { onset: began }.books(), policy, "1")
  expect assessment.period.first == day(began) and assessment.corrections.size == 121 - began
}

test "a botched repair doesn't spoil the evidence of the error before it" {
  tests = [passed(0), failed(120), failed(122, 18), passed(122)]
  assessment = assess(Records { ..Roadhouse {}.books(), tests }, policy, "1")
  expect assessment.period == Period { first: day(70), last: day(122) }
}

// A failure by overstating, this many days after the one before.
data LaterFailure { wait: u8, measured: Overstating }
type Overstating = PositiveLitres where it < 20

test "the first failure settles the evidence, the period's start and the earlier days' refunds" (
  share: u8,
  later: List<LaterFailure>,
) {
  // The tank's gain is from nothing to four times the first failure's.
  var books = Roadhouse { days: 30, onset: 10, share: F64(share) / 2000 }.books(), on = 30
  at_first = assess(books, policy, "1")
  for failure in later {
    on += failure.wait
    books.tests.push(failed(on, failure.measured))
  }

  at_last = assess(books, policy, "1")
  expect at_last.evidence == at_first.evidence and at_last.period == at_first.period
  expect at_last.corrections.filter(each => each.sale.date < day(30))
    == at_first.corrections.filter(each => each.sale.date < day(30))
}

test "weak evidence falls back on the default period" {
  expect first_day(Roadhouse { share: each(0.0, 0.01, 0.1) }) == day(91)
}

test "even clear evidence doesn't reach back before the last passed test" {
  expect first_day(Roadhouse { onset: 40, passed_on: 60 }) == day(61)
}

test "an error older than the dips gets all of their days, or the default period if that's longer" {
  expect first_day(Roadhouse { onset: -50, passed_on: -100 }) == day(1)
  expect first_day(Roadhouse { onset: -50, passed_on: -100, days: 10 }) == day(-19)
}

test "all faults go by the day of the failed test, and then as the pumps are listed" {
  tests = [failed(50), passed(50), failed(90), failed(20, pump: "2"), failed(50, pump: "3")]
  books = Records { pumps: pumps().reversed(), tests }
  expect assess_all(books, policy).map(each => (each.pump, each.fault.failed_on))
    == [("2", day(20)), ("3", day(50)), ("1", day(50)), ("1", day(90))]
}

test "a pump's second fault starts after the retest that ended its first" {
  books = books_with([failed(50), passed(55), failed(60), passed(60)])
  expect assess_all(books, policy).map(each => each.period)
    == [Period { first: day(21), last: day(55) }, Period { first: day(56), last: day(60) }]
}

test "bad records are refused even if there's no fault, and so are any pump's unordered tests" {
  expect assess_all(books_with([passed(1)]), policy).is_empty()
  expect assess_all(books_with([passed(1, "9")]), policy) fails records.BadRecords.unknown_pump("9")

  books = books_with([failed(50), passed(9, "3"), passed(1, "3")])
  expect assess_all(books, policy) fails faults.BadTests.out_of_order("3")
}

// Finds a pump's faults with `assess` alone, by leaving out its tests after each day in turn.
fn assessed_one_by_one(books: Records, pump: Str) -> List<Assessment> {
  var by_failed_day = Map<Date, Assessment>()
  for last in books.tests.filter(each => each.pump == pump) {
    tests = books.tests.filter(each => each.pump != pump or each.date <= last.date)
    found = assess(
      Records { ..books, tests },
      policy,
      pump,
    ) catch faults.BadTests.never_overstated(_) {
      continue
    }

    was_retested = by_failed_day.get(found.fault.failed_on)?.fault.retested_on is not none
    if not was_retested { by_failed_day[found.fault.failed_on] = found }
  }

  by_failed_day.values()
}

// Gives a date with this fault's first failure, some days before it.
fn give_date(edit books: Records, assessment: Assessment, days_back: Int) -> Date {
  Assessment { pump, fault, .. } = assessment
  given = fault.failed_on.plus_days(-days_back) else panic("tests use nearby days")
  edit failure = books.tests.first_where(
    each => each.pump == pump and each.date == fault.failed_on and faults.overstated(each)
  ) else panic("a fault begins with a failure")
  failure.refund_from = given
  given
}

type DaysBack = Int where 0 <= it <= 60

test "each fault gets what it would if its pump's tests after its retest were left out" (
  drawn: List<DrawnTest>,
  dates: List<DaysBack?>,
) {
  var books = histories.dipped_books_of(drawn.first_items(24))
  for at, assessment in assess_all(books, policy) {
    if (dates.get(at) else none) is some(days_back) {
      _ = give_date(edit books, assessment, days_back)
    }
  }

  assessments = assess_all(books, policy)
  for pump in pumps() {
    expect assessments.filter(each => each.pump == pump.name)
      == assessed_one_by_one(books, pump.name)
  }
}

test "giving a date lowers no refund, and changes no evidence and no other fault" (
  drawn: List<DrawnTest>,
  dates: [DaysBack; 4],
) {
  var books = histories.dipped_books_of(drawn.first_items(24))
  var before = assess_all(books, Policy { default_days: 3 })
  for at in 0..min(before.size, dates.size) {
    was = before[at]
    given = give_date(edit books, was, dates[at])
    after = assess_all(books, Policy { default_days: 3 })
    now = after[at]
    expect after == before[..at] + [now] + before[at + 1..]
    expect now.evidence == was.evidence
    expect now.corrections.filter(each => each.sale.date >= was.period.first) == was.corrections
    if given >= was.period.first {
      expect now == Assessment { ..was, fault: Fault { ..was.fault, refund_from: given } }
    }

    before = after
  }
}
