// Lives through forty days at a site whose pumps break and are mended, and keeps exact records. A
// plain model, which knows what really happened, then says what each buyer should get.
import random
import ./corrections { Dollars }
import ./onset { Weakness }
import ./records { Delivery, Dip, Policy, Price, Pump, Records, Volume }
import ./refunds { assess }
import ./helpers/samples { buyers, day, failed, passed, sale }

const last_day = 40

type Day = Int where 1 <= it <= last_day
type Few = Int where 0 <= it <= 2
type Litres = Int where 500 <= it <= 900

// Pump 1 is the one that's assessed. Each gives `measured` litres for 20 while it's broken.
table Bowser | label: Str | tank: Str  | measured: Int {
  ours       | "1"        | "diesel"   | 16
  beside     | "2"        | "diesel"   | 18
  far_side   | "3"        | "diesel"   | 17
  elsewhere  | "4"        | "unleaded" | 18
  generous   | "5"        | "diesel"   | 23
}

// A pump breaks before a day's sales, and is inspected after them. One that's mended is retested.
type Happening = breaks | is_inspected | is_inspected_and_mended
data Event { on: Day, bowser: Bowser, what: Happening }
type Events = List<Event> where it.size <= 6

data Purchase { bowser: Bowser, buyer: Few, litres: Litres, price: u16 }
type Purchases = List<Purchase> where it.size <= 4
data DrawnDay { purchases: Purchases, delivery: u16?, misses_dip: Bool }

data Story {
  days: [DrawnDay; last_day],
  events: Events,
  breaks_on: Day,     // Pump 1 breaks at least once, and is found out by the last day.
  regular: Purchase,  // is also bought from pump 1 on every other day
}

data Sold { on: Int, purchase: Purchase, is_overstated: Bool }

// A pump's trouble lasts from the day after the test before its failure through the retest.
data Trouble { bowser: Bowser, first: Int, failed_on: Int, last: Int = 1000 }

data Past {
  books: Records,
  sold: List<Sold> = [],  // from the diesel tank
  dipped: List<Int> = [],
  troubles: List<Trouble> = [],
  broken: Set<Bowser> = Set(),
  passed_on: Map<Bowser, Int> = Map(),
}

fn Past.inspect(edit self, on: Int, bowser: Bowser, mends: Bool) {
  if @broken.has(bowser) {
    @books.tests.push(failed(on, Volume(bowser.measured), bowser.label))
    if not @troubles.any(each => each.bowser == bowser and each.last > on) {
      first = (@passed_on.get(bowser) else -1000) + 1
      @troubles.push(Trouble { bowser, first, failed_on: on })
    }

    if not mends { return }
    _ = @broken.swap_remove(bowser)
    for edit each in @troubles {
      if each.bowser == bowser { each.last = min(each.last, on) }
    }
  }

  @books.tests.push(passed(on, bowser.label))
  @passed_on[bowser] = on
}

// Returns the millilitres that left the diesel tank.
fn Past.sell(edit self, on: Int, purchase: Purchase) -> Int {
  bowser = purchase.bowser
  (litres, price) = (Volume(purchase.litres), Price.units(purchase.price))
  receipt = "{@books.sales.size}"
  @books.sales.push(sale(on, litres, price, buyers[purchase.buyer], bowser.label, receipt))
  if bowser.tank != "diesel" { return 0 }
  is_overstated = @broken.has(bowser)
  @sold.push(Sold { on, purchase, is_overstated })
  purchase.litres * 50 * if is_overstated { bowser.measured } else { 20 }
}

fn live_through(story: Story) -> Past {
  pumps = Bowser.all.map(bowser => Pump { name: bowser.label, tank: bowser.tank })
  var past = Past { books: Records { pumps, tests: [] } }, millilitres = 200_000_000
  for at, drawn in story.days {
    on = at + 1
    events = story.events.filter(event => event.on == on)
    if on == story.breaks_on { past.broken.add(:ours) }
    for event in events {
      if event.what is :breaks { past.broken.add(event.bowser) }
    }

    for purchase in drawn.purchases { millilitres -= past.sell(on, purchase) }
    if on % 2 == 0 {
      millilitres -= past.sell(on, Purchase { ..story.regular, bowser: :ours })
    }

    if drawn.delivery is some(litres) {
      past.books.deliveries.push(Delivery { date: day(on), tank: "diesel", litres: Volume(litres) })
      millilitres += Int(litres) * 1000
    }

    if not drawn.misses_dip {
      past.books.dips.push(Dip { date: day(on), tank: "diesel", litres: Volume.units(millilitres) })
      past.dipped.push(on)
    }

    for event in events {
      if event.what is not :breaks {
        past.inspect(on, event.bowser, event.what is :is_inspected_and_mended)
      }
    }
  }

  for bowser in past.broken.keys() { past.inspect(last_day, bowser, false) }
  past
}

// The days from one dip to the next.
data Stretch { first: Int, last: Int, ours: List<Sold>, doubtful_days: Int, is_idle: Bool }

fn Past.is_doubtful(self, sold: Sold) -> Bool {
  bowser = sold.purchase.bowser
  bowser != :ours
    and @troubles.any(each => each.bowser == bowser and each.first <= sold.on <= each.last)
}

fn Past.stretches(self) -> List<Stretch> {
  var stretches = List<Stretch>()
  for at in 1..@dipped.size {
    (first, last) = (@dipped[at - 1] + 1, @dipped[at])
    sold = @sold.filter(each => first <= each.on <= last)
    if sold.is_empty() and stretches.is_empty() { continue }
    stretches.push(Stretch {
      first,
      last,
      ours: sold.filter(each => each.purchase.bowser == :ours),
      doubtful_days: Set.of(sold.filter(each => @is_doubtful(each)).map(each => each.on)).size,
      is_idle: sold.is_empty()
        and not @books.deliveries.any(
          each => day(first) <= each.date <= day(last) and each.litres > 0
        ),
    })
  }

  stretches
}

type Verdict = weak(Weakness) | clear(began: Int, may_be_older: Bool)

fn count_busy(stretches: [Stretch]) -> Int { stretches.count(each => not each.is_idle) }

fn model_verdict(all: [Stretch], trouble: Trouble, mended_on: Int) -> Verdict {
  in_reach = all.filter(each => mended_on < each.last <= trouble.failed_on)
  relevant = in_reach.filter(each => each.first > mended_on)
  usable = relevant.filter(each => each.doubtful_days == 0)
  shown_at = usable.find_where(each => each.ours.any(sold => sold.is_overstated)) else usable.size
  if count_busy(usable) < 7 or count_busy(usable[shown_at..]) < 3 {
    is_hidden = relevant.any(each => each.doubtful_days > 0 and each.last >= trouble.first)
    if is_hidden or count_busy(usable) < 7 <= count_busy(relevant) { return :weak(:other_suspect) }
    if count_busy(usable) < 7 { return :weak(:too_few_dips) }
    return :weak(if shown_at == usable.size { :no_clear_gain } else { :too_brief })
  }

  // The error may have begun on any days that were left out since the last sound sale.
  sound = usable.flat_map(each => each.ours).last_where(sold => not sold.is_overstated)
  left_out = in_reach.filter(each => not usable.has(each))
  unseen = left_out.filter(each => match sound {
    some(sold) => each.first > sold.on
    none => each.first > usable[0].first or each.last - each.first >= max(each.doubtful_days, 1)
  })

  began = min(usable[shown_at].first, unseen.first()?.first else last_day)

  // One stretch alone can't tell a short large error from a long small one.
  :clear(began, sound is none or usable.count(each => not each.ours.is_empty()) == 1)
}

fn model_refund(purchase: Purchase) -> Int {
  value = purchase.litres * purchase.price
  (value + 50) / 100 - (value * Bowser.ours.measured + 1000) / 2000
}

// Expects the evidence, the period and each buyer's refund to be the model's. The failed test may
// come with a date to refund from, which is some days before it.
fn compare(story: Story, default_days: Day, days_back: Int? = none) -> Verdict {
  var past = live_through(story)
  ours = past.troubles.filter(each => each.bowser == :ours)
  trouble = ours[ours.size - 1]
  given = days_back.map(days => trouble.failed_on - days)
  edit failure = past.books.tests.first_where(each => each == failed(trouble.failed_on, 16))
    else panic("a trouble begins with a failure")
  failure.refund_from = given.map(on => day(on))
  assessment = assess(past.books, Policy { default_days }, "1")

  var first = trouble.failed_on - default_days + 1
  verdict = model_verdict(past.stretches(), trouble, ours.get(ours.size - 2)?.last else 0)
  match verdict {
    :weak(reason) => expect assessment.evidence.finding == :weak(reason)
    :clear(began, may_be_older) => {
      expect assessment.evidence.finding is :clear(found) and found.day == day(began)
      first = if may_be_older { min(first, began) } else { began }
    }
  }

  first = max(min(first, given else first), trouble.first)
  expect assessment.evidence.set_aside.is_empty()
  expect assessment.period.first == day(first)
  expect (assessment.period.last else day(1000)) == day(trouble.last)

  refunded =
    past.sold.filter(each => each.purchase.bowser == :ours and first <= each.on <= trouble.last)
  due = List.filled_by(3, buyer => {
    theirs = refunded.filter(each => each.purchase.buyer == buyer)
    Dollars.units(theirs.sum(each => model_refund(each.purchase)))
  })

  statement = assessment.statement
  expect statement.unidentified == due[0]
  expect (statement.credits.get("Arkaroo") else 0) == due[1]
  expect (statement.credits.get("Bulloo") else 0) == due[2]
  expect statement.overcharge == due[0] + due[1] + due[2]
  verdict
}

test "with exact dips, each buyer gets what the model gives them" (
  story: Story,
  default_days: Day,
  days_back: Day,
) {
  _ = compare(story, default_days)
  _ = compare(story, default_days, days_back)
}

fn any_purchase(edit rng: random.Rng) -> Purchase {
  Purchase {
    bowser: Bowser.all[rng.below(Bowser.all.size)],
    buyer: rng.below(3),
    litres: rng.between(500, 900),
    price: u16(rng.between(15_000, 30_000)),
  }
}

fn any_story(edit rng: random.Rng) -> Story {
  missed_in_ten = rng.below(8)
  var days = [DrawnDay { purchases: [], delivery: none, misses_dip: false }; last_day]
  for edit each in days {
    each.purchases = List.filled_by(rng.below(5), _ => any_purchase(edit rng))
    if rng.below(5) == 0 { each.delivery = u16(rng.below(20_000)) }
    each.misses_dip = rng.below(10) < missed_in_ten
  }

  events = List.filled_by(rng.below(7), _ => Event {
    on: rng.between(1, last_day),
    bowser: Bowser.all[rng.below(Bowser.all.size)],
    what: Happening.all[rng.below(3)],
  })

  Story { days, events, breaks_on: rng.between(1, last_day), regular: any_purchase(edit rng) }
}

// Drawn stories lean toward empty days and early dates, so these are spread evenly.
test "busy sites agree with the model too, and give every kind of evidence" {
  var rng = random.new(1)
  verdicts = List.filled_by(1000, _ => compare(any_story(edit rng), rng.between(1, last_day)))
  expect verdicts.count(verdict => verdict is :clear(_, false)) >= 500
  expect verdicts.count(verdict => verdict is :clear(_, true)) >= 10
  for reason in [Weakness.too_few_dips, :other_suspect, :no_clear_gain, :too_brief] {
    expect verdicts.count(verdict => verdict == :weak(reason)) >= 10
  }
}

test "busy sites agree with the model when a date is given" {
  var rng = random.new(2)
  for _ in 0..300 {
    _ = compare(any_story(edit rng), rng.between(1, last_day), rng.below(last_day))
  }
}
