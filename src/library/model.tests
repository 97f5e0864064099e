// Compares whole assessments with a plain model, on small records in which days often coincide.
import random
import ./corrections { Dollars }
import ./faults
import ./records { Dip, Litres, Policy, Price, Records }
import ./refunds { assess }
import ./helpers/roadhouse { noisy }
import ./helpers/samples { day, failed, passed, pumps, sale }

type Day = Int where 1 <= it <= 12
type Few = Int where 0 <= it <= 2

// The test comes this many days after the one before. One that fails measures 16, 18 or 22 for 20.
data DrawnTest { wait: Few, is_ours: Bool, passes: Bool, measure: Few }
data DrawnSale { on: Day, is_ours: Bool, buyer: Few, millilitres: u16, price: u16 }

const measures = [16, 18, 22]
const buyers: List<Text?> = [none, "Arkaroo", "Bulloo"]

fn pump_name(is_ours: Bool) -> Str {
  if is_ours { "1" } else { "2" }
}

fn books_of(drawn_tests: [DrawnTest], drawn_sales: [DrawnSale]) -> Records {
  var books = Records { pumps: pumps(), tests: [] }, on = 3
  for each in drawn_tests {
    on += each.wait
    pump = pump_name(each.is_ours)
    books.tests.push(
      if each.passes {
        passed(on, pump)
      } else {
        failed(on, records.Volume(measures[each.measure]), pump)
      }
    )
  }

  for at, each in drawn_sales {
    (litres, price) = (Litres.units(each.millilitres), Price.units(each.price))
    books.sales.push(
      sale(each.on, litres, price, buyers[each.buyer], pump_name(each.is_ours), "{at}")
    )
  }

  books
}

data ModelFault { first_day: Int, failed_on: Int, last_day: Int, found: Int, worst: Int }

// A date to refund from, which is given with the drawn test at this position.
data GivenDate { at: Int, on: Int }
data BadDate { on: Int }

// What pump 1 measures in the tests that it fails on the rest of the day, given the tests to come.
fn later_failures(to_come: [DrawnTest]) -> List<Int> {
  that_day = to_come[..to_come.find_where(each => each.wait > 0) else to_come.size]
  that_day.filter(each => each.is_ours and not each.passes).map(each => measures[each.measure])
}

// Walks through the tests as they happened, opening a fault at a failure and closing it at a
// retest. Fails if it meets a date that's late, or isn't on a failure that opens a fault.
fn model_fault(drawn_tests: [DrawnTest], default_days: Int, given: GivenDate?) -> ModelFault? {
  var on = 3, cleared = -1000, is_open = false
  var fault: ModelFault? = none
  for at, each in drawn_tests {
    on += each.wait
    if not each.is_ours { continue }
    measured = measures[each.measure]
    is_faulty = not each.passes and measured < 20
    given_on = if given?.at == at { given?.on } else { none }
    if given_on is some(from) and (from > on or is_open or not is_faulty) { fail BadDate { on } }
    later = later_failures(drawn_tests[at + 1..])
    if each.passes and not later.is_empty() { continue }
    if is_open and not is_faulty and later.any(litres => litres < 20) { continue }
    if is_open and edit fault is some(open) {
      if is_faulty { open.worst = min(open.worst, measured) } else { open.last_day = on }
    } else if is_faulty {
      first_day = max(min(on - default_days + 1, given_on else on), cleared + 1)
      fault = ModelFault {
        first_day,
        failed_on: on,
        last_day: 1000,
        found: measured,
        worst: measured,
      }
    }

    if not is_faulty { cleared = on }
    is_open = is_faulty
  }

  fault
}

fn model_refund(each: DrawnSale, fault: ModelFault) -> Int {
  if not each.is_ours or each.on < fault.first_day or each.on > fault.last_day { return 0 }
  value = Int(each.millilitres) * each.price
  measured = if each.on < fault.failed_on { fault.found } else { fault.worst }
  (value + 50_000) / 100_000 - (value * measured + 1_000_000) / 2_000_000
}

fn compare(
  drawn_tests: [DrawnTest],
  drawn_sales: [DrawnSale],
  default_days: Day,
  given: GivenDate?,
) {
  var books = books_of(drawn_tests, drawn_sales)
  if given is some(date) { books.tests[date.at].refund_from = day(date.on) }
  policy = Policy { default_days }
  found = model_fault(drawn_tests, default_days, given) catch e {
    _ = assess(books, policy, "1") catch refusal {
      expect "{refusal}".starts_with("pump 1's test on {day(e.on)} has a refund_from")
      return
    }

    panic("a bad date was accepted")
  }

  fault = found else {
    expect assess(books, policy, "1") fails faults.BadTests.never_overstated("1")
    return
  }

  due = List.filled_by(3, buyer => {
    Dollars.units(
      drawn_sales.filter(each => each.buyer == buyer).sum(each => model_refund(each, fault))
    )
  })

  statement = assess(books, policy, "1").statement
  expect statement.unidentified == due[0]
  expect (statement.credits.get("Arkaroo") else 0) == due[1]
  expect (statement.credits.get("Bulloo") else 0) == due[2]
  expect statement.overcharge == due[0] + due[1] + due[2]
}

test "with no dips, each buyer gets what the model gives them" (
  drawn_tests: List<DrawnTest>,
  drawn_sales: List<DrawnSale>,
  default_days: Day,
) {
  compare(drawn_tests, drawn_sales, default_days, none)
}

test "a date on any one of the tests is used or refused as the model says" (
  drawn_tests: List<DrawnTest>,
  drawn_sales: List<DrawnSale>,
  default_days: Day,
  on: Day,
) {
  for at in 0..drawn_tests.size {
    compare(drawn_tests, drawn_sales, default_days, GivenDate { at, on })
  }
}

test "any dips and sales at all get an answer" (days: List<(Litres?, Litres, Litres)>) {
  var books = Records { pumps: pumps(), tests: [passed(2), failed(max(days.size, 2))] }
  for on, (level, ours, theirs) in days {
    if level is some(litres) {
      books.dips.push(Dip { date: day(on), tank: "diesel", litres })
    }

    books.sales.append([sale(on, ours), sale(on, theirs, pump: "2")])
  }

  // With so few days, the pass is on the day of the failure and doesn't count.
  first = assess(books, Policy { default_days: 30 }, "1").period.first
  expect if days.size <= 2 { first == day(-27) } else { first >= day(3) }
}

test "the order of dips, deliveries and sales makes no difference" {
  var books = noisy.books(), rng = random.new(7)
  policy = Policy { default_days: 30 }
  in_order = assess(books, policy, "1")
  rng.shuffle(edit books.dips)
  rng.shuffle(edit books.deliveries)
  rng.shuffle(edit books.sales)
  shuffled = assess(books, policy, "1")
  expect shuffled.evidence == in_order.evidence and shuffled.statement == in_order.statement
}
