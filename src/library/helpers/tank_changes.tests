// Changes what a tank's dips show, in records that are already written.
import time
import ../records { Records, Volume }
import ./samples { day }

pub fn without_dips(take books: Records, first: Int, last: Int) -> Records {
  books.dips.retain(dip => not (day(first) <= dip.date <= day(last)))
  books
}

// Keeps the dips of days 0, 7, 14 and so on.
pub fn with_weekly_dips(take books: Records) -> Records {
  books.dips.retain(dip => dip.date.weekday() == day(0).weekday())
  books
}

// The tank gains this many litres on a day, which the records don't account for.
pub fn with_stray_litres(take books: Records, on: Int, litres: Volume) -> Records {
  for edit dip in books.dips {
    if dip.date >= day(on) { dip.litres += litres }
  }

  books
}

// The tank loses this much on each day after its first dip, until any day on which it's mended.
pub fn with_leak(take books: Records, litres: Volume, mended_on: Int? = none) -> Records {
  first = books.dips[0].date
  for edit dip in books.dips {
    last = if mended_on is some(on) { min(dip.date, day(on - 1)) } else { dip.date }
    dip.litres -= litres * time.days_between(first, last)
  }

  books
}

// Each dip shows this percentage of the true level, as from a wrong chart.
pub fn with_dips_reading(take books: Records, percent: Int) -> Records {
  for edit dip in books.dips { dip.litres = Volume.units(dip.litres.units * percent / 100) }
  books
}

pub fn with_dips_rounded(take books: Records, step: Volume) -> Records {
  for edit dip in books.dips {
    dip.litres = Volume.units((dip.litres.units + step.units / 2) / step.units * step.units)
  }

  books
}
