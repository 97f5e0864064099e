// Compares whole assessments with a plain model, on small records in which days often coincide.
import random
import time { Date }
import ./corrections { Dollars }
import ./faults
import ./records { Dip, Litres, Policy, PumpTest, Records, Sale, Volume }
import ./refunds { assess }
import ./helpers/histories { DrawnSale, DrawnTest, Scale }
import ./helpers/roadhouse { noisy }
import ./helpers/samples { buyers, day, failed, passed, pumps, sale }

type Day = Int where 1 <= it <= 12

const crowded = Scale { first_day: 3, waits: [0, 1, 2], measures: [16, 18, 22], days_after: 9 }

data ModelFault { first_day: Int, failed_on: Int, last_day: Int, found: Volume, worst: Volume }
data BadDate { on: Int }

fn number_of(date: Date) -> Int { time.days_between(day(0), date) }

// Walks through pump 1's tests as they happened, opening a fault at a failure and closing it at a
// retest. Fails if it meets a date that's late, or isn't on a failure that opens a fault.
fn model_fault(tests: [PumpTest], default_days: Int) -> ModelFault? {
  var cleared = -1000, is_open = false
  var fault: ModelFault? = none
  for at, each in tests {
    if each.pump != "1" { continue }
    (on, measured) = (number_of(each.date), each.measured_litres)
    is_faulty = each.result is :failed and measured < 20
    given_on = each.refund_from.map(date => number_of(date))
    if given_on is some(from) and (from > on or is_open or not is_faulty) { fail BadDate { on } }
    later = tests[at + 1..].filter(
      other => other.pump == "1" and other.date == each.date and other.result is :failed
    )

    if each.result is :passed and not later.is_empty() { continue }
    if is_open and not is_faulty and later.any(other => other.measured_litres < 20) { continue }
    if is_open and edit fault is some(open) {
      if is_faulty { open.worst = min(open.worst, measured) } else { open.last_day = on }
    } else if is_faulty {
      first_day = max(min(on - default_days + 1, given_on else on), cleared + 1)
      fault = ModelFault {
        first_day,
        failed_on: on,
        last_day: 1000,
        found: measured,
        worst: measured,
      }
    }

    if not is_faulty { cleared = on }
    is_open = is_faulty
  }

  fault
}

fn model_refund(sold: Sale, fault: ModelFault) -> Dollars {
  on = number_of(sold.date)
  if sold.pump != "1" or on < fault.first_day or on > fault.last_day { return 0 }
  value = sold.litres.units * sold.dollars_per_litre.units
  litres = (if on < fault.failed_on { fault.found } else { fault.worst }).units / 1000
  Dollars.units((value + 50_000) / 100_000 - (value * litres + 1_000_000) / 2_000_000)
}

fn compare(books: Records, default_days: Day) {
  policy = Policy { default_days }
  found = model_fault(books.tests, default_days) catch e {
    _ = assess(books, policy, "1") catch refusal {
      expect "{refusal}".starts_with("pump 1's test on {day(e.on)} has a refund_from")
      return
    }

    panic("a bad date was accepted")
  }

  fault = found else {
    expect assess(books, policy, "1") fails faults.BadTests.never_overstated("1")
    return
  }

  due = buyers.map(buyer => {
    books.sales.filter(sold => sold.account == buyer).sum(sold => model_refund(sold, fault))
  })

  statement = assess(books, policy, "1").statement
  expect statement.unidentified == due[0]
  expect (statement.credits.get("Arkaroo") else 0) == due[1]
  expect (statement.credits.get("Bulloo") else 0) == due[2]
  expect statement.overcharge == due[0] + due[1] + due[2]
}

test "with no dips, each buyer gets what the model gives them" (
  drawn_tests: List<DrawnTest>,
  drawn_sales: List<DrawnSale>,
  default_days: Day,
) {
  compare(histories.books_of(drawn_tests, drawn_sales, crowded), default_days)
}

test "a date on any one of the tests is used or refused as the model says" (
  drawn_tests: List<DrawnTest>,
  drawn_sales: List<DrawnSale>,
  default_days: Day,
  on: Day,
) {
  for at in 0..drawn_tests.size {
    var books = histories.books_of(drawn_tests, drawn_sales, crowded)
    books.tests[at].refund_from = day(on)
    compare(books, default_days)
  }
}

test "any dips and sales at all get an answer" (days: List<(Litres?, Litres, Litres)>) {
  var books = Records { pumps: pumps(), tests: [passed(2), failed(max(days.size, 2))] }
  for on, (level, ours, theirs) in days {
    if level is some(litres) {
      books.dips.push(Dip { date: day(on), tank: "diesel", litres })
    }

    books.sales.append([sale(on, ours), sale(on, theirs, pump: "2")])
  }

  // With so few days, the pass is on the day of the failure and doesn't count.
  first = assess(books, Policy { default_days: 30 }, "1").period.first
  expect if days.size <= 2 { first == day(-27) } else { first >= day(3) }
}

test "the order of dips, deliveries and sales makes no difference" {
  var books = noisy.books(), rng = random.new(7)
  policy = Policy { default_days: 30 }
  in_order = assess(books, policy, "1")
  rng.shuffle(edit books.dips)
  rng.shuffle(edit books.deliveries)
  rng.shuffle(edit books.sales)
  shuffled = assess(books, policy, "1")
  expect shuffled.evidence == in_order.evidence and shuffled.statement == in_order.statement
}
