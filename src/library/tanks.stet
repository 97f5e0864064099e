// Sets a tank's dips against its deliveries and sales.
//
// A pump that overstates rings up more than it draws, so the tank ends up with more fuel than the
// books say. That surplus is called the gain.
import time { Date }
import ./doubts
import ./records { Delivery, Dip, Records, Sale, Volume }

// The days from one dip to the next. That's a single day, unless dips were missed.
pub data Span {
  first: Date,
  last: Date,
  level_change: Volume,
  delivered: Volume = 0,
  sold: Volume = 0,                           // by all of the tank's pumps
  suspect_by_day: Map<Date, Volume> = Map(),  // its litres, on each day that it sold any
  // The days on which another pump sold fuel while it may have been inaccurate.
  doubtful_days: Set<Date> = Set(),
}

pub fn Span.gain(self) -> Volume { @level_change - @delivered + @sold }

pub fn Span.sold_by_suspect(self) -> Volume { @suspect_by_day.values().sum() }

pub fn Span.has_other_suspect(self) -> Bool { not @doubtful_days.is_empty() }

pub fn Span.day_count(self) -> Int { time.days_between(@first, @last) + 1 }

// Says whether nothing was delivered, and either nothing was sold or the level reads the same. Such
// a span can balance however rough the dips are, since its dip may just repeat the error of the
// last.
pub fn Span.is_still(self) -> Bool { @delivered == 0 and (@sold == 0 or @level_change == 0) }

pub fn Span.is_just_before(self, next: Span) -> Bool { @last.plus_days(1) == next.first }

// Takes in the span that follows, as if the dip between them had been missed.
pub fn Span.join(edit self, next: Span) {
  require @is_just_before(next)

  @last = next.last
  @level_change += next.level_change
  @delivered += next.delivered
  @sold += next.sold
  for day, litres in next.suspect_by_day { @suspect_by_day[day] = litres }
  @doubtful_days.add_all(next.doubtful_days)
}

pub spec fn Span.covers(self, date: Date) -> Bool { @first <= date <= @last }

// The span runs from the day after one of the tank's dips through the day of its next.
pub spec fn Span.lies_between(self, dips: [Dip], tank: Str) -> Bool {
  @first <= @last
    and dips.all(dip => dip.tank != tank or not (@first <= dip.date < @last))
    and any before in dips {
      any after in dips {
        before.tank == tank
          and after.tank == tank
          and time.epoch_day(@first) == time.epoch_day(before.date) + 1
          and @last == after.date
          and @level_change.units == after.litres.units - before.litres.units
      }
    }
}

pub spec fn is_between_dips(date: Date, dips: [Dip], tank: Str) -> Bool {
  dips.any(dip => dip.tank == tank and dip.date < date)
    and dips.any(dip => dip.tank == tank and dip.date >= date)
}

// The span has all of the tank's deliveries on its days, and no others.
pub spec fn Span.counts_deliveries(self, deliveries: [Delivery], tank: Str) -> Bool {
  @delivered.units == deliveries.sum(each => if each.tank == tank and @covers(each.date) {
    each.litres.units
  } else {
    0
  })
}

// The span has all that the tank's pumps sold on its days, and the suspect's part of that by day.
pub spec fn Span.counts_sales(
  self,
  sales: [Sale],
  books: Records,
  tank: Str,
  suspect: Str,
) -> Bool {
  @sold.units == sales.sum(sale => if books.draws_from(sale.pump, tank) and @covers(sale.date) {
    sale.litres.units
  } else {
    0
  })
    and (every date, litres in @suspect_by_day { @covers(date) and litres > 0 })
    and every date: Date {
      (@suspect_by_day.get(date)?.units else 0)
        == sales.sum(sale => if sale.pump == suspect and sale.date == date and @covers(date) {
          sale.litres.units
        } else {
          0
        })
    }
}

// Another pump on the tank sold this fuel while it may have been inaccurate.
pub spec fn is_doubtful(sale: Sale, books: Records, tank: Str, suspect: Str) -> Bool {
  sale.pump != suspect
    and sale.litres > 0
    and books.draws_from(sale.pump, tank)
    and doubts.may_have_been_inaccurate(books.tests, sale.pump, sale.date)
}

pub spec fn Span.marks_doubts(
  self,
  sales: [Sale],
  books: Records,
  tank: Str,
  suspect: Str,
) -> Bool {
  (@doubtful_days.is_empty() or @sold > 0)
    and (every sale in sales {
      if @covers(sale.date) and is_doubtful(sale, books, tank, suspect) {
        @doubtful_days.has(sale.date)
      }
    })
    and every date in @doubtful_days {
      @covers(date)
        and sales.any(sale => sale.date == date and is_doubtful(sale, books, tank, suspect))
    }
}

pub spec fn are_in_order(spans: [Span]) -> Bool {
  every j in 0..spans.size {
    spans[j].first <= spans[j].last and every i in 0..j { spans[i].last < spans[j].first }
  }
}

// These are some of the spans, still oldest first.
pub spec fn are_chosen_from(chosen: [Span], spans: [Span]) -> Bool {
  are_in_order(chosen) and every kept in chosen { spans.any(span => identical(span, kept)) }
}

// Returns the spans of the suspect pump's tank, oldest first.
pub fn reconcile(books: Records, suspect: Str) -> List<Span> {
  proved require books.is_consistent()

  claim succeeds == books.lists(suspect)
  claim if succeeds { are_in_order(result) }
  claim if succeeds and books.tank_of(suspect) returns its_tank {
    every span in result {
      span.lies_between(books.dips, its_tank)
        and span.counts_deliveries(books.deliveries, its_tank)
        and span.counts_sales(books.sales, books, its_tank, suspect)
        and span.marks_doubts(books.sales, books, its_tank, suspect)
    }
  }

  // No day between the tank's first dip and its last is lost.
  claim if succeeds and books.tank_of(suspect) returns its_tank {
    every date: Date {
      if is_between_dips(date, books.dips, its_tank) { result.any(span => span.covers(date)) }
    }
  }

  tank = books.tank_of(suspect)
  var spans = spans_between(books.dips, tank)
  add_deliveries(edit spans, books.deliveries, tank)
  add_sales(edit spans, books, tank, suspect)
  spans
}

// Returns a span for each of the tank's dips but its first, with nothing delivered or sold yet.
fn spans_between(all_dips: [Dip], tank: Str) -> List<Span> {
  proved require records.has_one_dip_a_day(all_dips)

  claim are_in_order(result)
  claim every span in result { span.lies_between(all_dips, tank) }
  claim every span in result {
    span.delivered == 0
      and span.sold == 0
      and span.suspect_by_day.is_empty()
      and span.doubtful_days.is_empty()
  }

  claim every date: Date {
    if is_between_dips(date, all_dips, tank) { result.any(span => span.covers(date)) }
  }

  dips = all_dips.filter(dip => dip.tank == tank).sorted_by(dip => dip.date)
  prove every j in 0..dips.size {
    every i in 0..j { dips[i].date < dips[j].date }
  }

  prove every dip in dips { dip.tank == tank and all_dips.has(dip) }
  prove every dip in all_dips {
    if dip.tank == tank { dips.has(dip) }
  }

  var spans = List<Span>()
  for at in 1..dips.size {
    invariant spans.size == at - 1
    invariant every i in 0..spans.size { spans[i].is_from(dips[i], dips[i + 1]) }
    invariant every date: Date {
      if at <= dips.size and dips[0].date < date <= dips[at - 1].date {
        spans.any(span => span.covers(date))
      }
    }

    (before, after) = (dips[at - 1], dips[at])
    first = before.date.plus_days(1) else panic("a later dip follows this one")
    spans.push(Span { first, last: after.date, level_change: after.litres - before.litres })
  }

  spans
}

spec fn Span.is_from(self, before: Dip, after: Dip) -> Bool {
  time.epoch_day(@first) == time.epoch_day(before.date) + 1
    and before.date < @first <= @last
    and @last == after.date
    and @level_change.units == after.litres.units - before.litres.units
    and @delivered == 0
    and @sold == 0
    and @suspect_by_day.is_empty()
    and @doubtful_days.is_empty()
}

fn add_deliveries(edit spans: List<Span>, deliveries: [Delivery], tank: Str) {
  proved require are_in_order(spans) and spans.all(span => span.delivered == 0)

  claim spans.size == (old spans).size
  claim every at, span in spans {
    identical(span, Span { ..(old spans)[at], delivered: span.delivered })
      and span.counts_deliveries(deliveries, tank)
  }

  for done, delivery in deliveries {
    invariant every span in spans { span.counts_deliveries(deliveries[..done], tank) }

    if delivery.tank == tank and find_span(spans, delivery.date) is some(at) {
      spans[at].delivered += delivery.litres
    }
  }
}

fn add_sales(edit spans: List<Span>, books: Records, tank: Str, suspect: Str) {
  proved require are_in_order(spans) and books.draws_from(suspect, tank)
  proved require spans.all(
    span => span.sold == 0 and span.suspect_by_day.is_empty() and span.doubtful_days.is_empty()
  )

  claim spans.size == (old spans).size
  claim every at, span in spans {
    span.differs_only_in_sales((old spans)[at])
      and span.counts_sales(books.sales, books, tank, suspect)
  }

  claim every span in spans { span.marks_doubts(books.sales, books, tank, suspect) }

  pumps = books.pumps.filter(pump => pump.tank == tank)
  doubts_by_pump =
    Map.of(pumps, pump => (Text(pump.name), doubts.doubts_about(books.tests, pump.name)))
  prove every name: Text { doubts_by_pump.has(name) == books.draws_from(name, tank) }
  prove every name, its_doubts in doubts_by_pump {
    every date: Date {
      its_doubts.any(doubt => doubt.covers(date))
        == doubts.may_have_been_inaccurate(books.tests, name, date)
    }
  }

  for done, sale in books.sales {
    invariant spans.size == (old spans).size
    invariant every i, span in spans { span.differs_only_in_sales((old spans)[i]) }
    invariant are_in_order(spans)
    invariant every span in spans { span.counts_sales(books.sales[..done], books, tank, suspect) }
    invariant every span in spans {
      span.sold >= 0 and span.marks_doubts(books.sales[..done], books, tank, suspect)
    }

    if sale.litres == 0 { continue }
    its_doubts = doubts_by_pump.get(sale.pump) else continue
    at = find_span(spans, sale.date) else continue
    edit span = spans[at]
    span.sold += sale.litres
    if sale.pump == suspect {
      span.suspect_by_day.get_or_insert(sale.date, 0) += sale.litres
    } else if its_doubts.any(doubt => doubt.covers(sale.date)) {
      span.doubtful_days.add(sale.date)
    }
  }
}

spec fn Span.differs_only_in_sales(self, other: Span) -> Bool {
  @first == other.first
    and @last == other.last
    and @level_change == other.level_change
    and @delivered == other.delivered
}

fn find_span(spans: [Span], date: Date) -> Int? {
  claim if are_in_order(spans) {
    every at in 0..spans.size { spans[at].covers(date) == (result == at) }
  }

  claim if result is some(at) { 0 <= at < spans.size }

  at = spans.partition_point(span => span.last < date)
  if at < spans.size and spans[at].first <= date { at } else { none }
}
