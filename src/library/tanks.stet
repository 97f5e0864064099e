// Sets a tank's dips against its deliveries and sales.
//
// A pump that overstates rings up more than it draws, so the tank ends up with more fuel than the
// books say. That surplus is called the gain.
import time { Date }
import ./faults
import ./records { Records, Volume }

// The days from one dip to the next. That's a single day, unless dips were missed.
pub data Span {
  first: Date,
  last: Date,
  level_change: Volume,
  delivered: Volume = 0,
  sold: Volume = 0,                           // by all of the tank's pumps
  suspect_by_day: Map<Date, Volume> = Map(),  // its litres, on each day that it sold any
  // The days on which another pump sold fuel while it may have been overstating.
  doubtful_days: Set<Date> = Set(),
}

pub fn Span.gain(self) -> Volume { @level_change - @delivered + @sold }

pub fn Span.sold_by_suspect(self) -> Volume { @suspect_by_day.values().sum() }

pub fn Span.has_other_suspect(self) -> Bool { not @doubtful_days.is_empty() }

pub fn Span.day_count(self) -> Int { time.days_between(@first, @last) + 1 }

// Returns the spans of the suspect pump's tank, oldest first.
pub fn reconcile(books: Records, suspect: Str) -> List<Span> {
  tank = books.tank_of(suspect)
  dips = books.dips.filter(dip => dip.tank == tank).sorted_by(dip => dip.date)
  var spans = List<Span>()
  for at in 1..dips.size {
    (before, after) = (dips[at - 1], dips[at])
    first = before.date.plus_days(1) else panic("a later dip follows this one")
    spans.push(Span { first, last: after.date, level_change: after.litres - before.litres })
  }

  for delivery in books.deliveries {
    if delivery.tank == tank and find_span(spans, delivery.date) is some(at) {
      spans[at].delivered += delivery.litres
    }
  }

  pumps = books.pumps.filter(pump => pump.tank == tank)
  doubts_by_pump =
    Map.of(pumps, pump => (Text(pump.name), faults.doubts_about(books.tests, pump.name)))
  for sale in books.sales {
    if sale.litres == 0 { continue }
    doubts = doubts_by_pump.get(sale.pump) else continue
    at = find_span(spans, sale.date) else continue
    edit span = spans[at]
    span.sold += sale.litres
    if sale.pump == suspect {
      span.suspect_by_day.get_or_insert(sale.date, 0) += sale.litres
    } else if doubts.any(doubt => doubt.covers(sale.date)) {
      span.doubtful_days.add(sale.date)
    }
  }

  spans
}

fn find_span(spans: [Span], date: Date) -> Int? {
  at = spans.partition_point(span => span.last < date)
  if at < spans.size and spans[at].first <= date { at } else { none }
}
