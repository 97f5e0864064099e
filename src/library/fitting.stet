// Measures how well a tank's gains are explained by an error that starts on each day.
//
// It fits this by generalized least squares, with the second term only from the start on:
//
//     gain = drift * (litres sold by all pumps) + share * (litres sold by the suspect)
//            - leak * days + noise
//
// The drift stands for what goes with trade, such as the small errors of sound pumps. The leak
// stands for what's lost each day whatever is sold, and is zero unless the records call for one.
import time { Date }
import ./records { Volume }
import ./tanks { Span }

// A sound tank's drift is expected to be within about this share of its sales. Without that, an
// error that was there from the first dip couldn't be told from drift.
const usual_drift = 0.003

// A leak is expected to be within about this many litres a day. It's only a weak pull toward zero,
// for when sales are too even to tell a leak from drift.
const usual_leak = 200.0

// Most tanks don't leak, so a fit with a leak has to be better by this much.
const leak_misfit = 4.0

// A leak that stops can mimic any onset, so it has to be better than a steady one by this much.
const mended_misfit = 12.0

// However neatly the figures agree, they aren't trusted to better than a litre.
const least_variance = 1.0

// A day on which the error may have first shown in a sale, and the position of its span.
pub data Start { at: Int, day: Date }

pub data Fit {
  start: Start,
  share: F64,     // the part of the suspect's litres that stayed in the tank
  strength: F64,  // the share, counted in its own standard errors
  misfit: F64,    // minus twice the log of the likelihood, so lower is better
  has_leak: Bool,
}

// The shape of the noise, in units of an ordinary span's variance. Each of these is tried, so the
// owner doesn't have to know how good their measurements are.
data Noise {
  // The part that comes from misread dips. A dip that's too high adds to one span's gain and takes
  // as much from the next, so this part doesn't build up over time as a real gain does.
  from_dips: F64,
  // What a span with a delivery has on top, since dockets aren't exact.
  from_delivery: F64,
}

const dip_noises = [0.0, 0.6, 0.9, 0.99]
const delivery_noises = [0.0, 3.0, 30.0]

pub spec fn Start.is_in(self, spans: [Span]) -> Bool {
  0 <= @at < spans.size and spans[@at].suspect_by_day.has(@day)
}

pub spec fn go_span_by_span(fits: [Fit]) -> Bool {
  every j in 0..fits.size {
    every i in 0..j {
      fits[i].start.at < fits[j].start.at
        or fits[i].start.at == fits[j].start.at and fits[i].start.day <= fits[j].start.day
    }
  }
}

// Returns the best fit for each day on which the suspect sold fuel, oldest first. The time grows
// with the number of those days times the number of spans.
pub fn fit_each_start(spans: [Span]) -> List<Fit> {
  require spans.count(span => not span.is_still()) > 2

  claim go_span_by_span(result) and result.all(fit => fit.start.is_in(spans))

  steady = fit_with_leak(spans, [none])
  step = best_of(steady) else return steady
  if not step.has_leak { return steady }

  // A tank also starts to keep more fuel when its leak is mended, so there may be two steps.
  mended = fit_with_leak(spans, [step.start.day])
  other_step = best_of(mended) else panic("it has the same starts")
  if other_step.misfit + mended_misfit >= step.misfit { return steady }

  // Either could be the mending.
  fit_with_leak(spans, [step.start.day, other_step.start.day])
}

fn best_of(fits: [Fit]) -> Fit? { fits.min_by(fit => fit.misfit) }

// Tries a leak that's mended on each of these days, where none is a leak that goes on.
fn fit_with_leak(spans: [Span], mendings: [Date?]) -> List<Fit> {
  claim go_span_by_span(result) and result.all(fit => fit.start.is_in(spans))

  joined = join_still(spans)
  var all_series = List<Series>()
  for from_dips in dip_noises {
    for from_delivery in delivery_noises {
      noise = Noise { from_dips, from_delivery }
      for mended_on in mendings { all_series.push(Series(joined, noise, mended_on)) }
    }
  }

  // An error that began partway through a row left a gain from only the rest of its sales.
  var best = List<Fit>(), row = 0, sold_before: Volume = 0
  for at, span in spans {
    invariant go_span_by_span(best)
      and best.all(fit => fit.start.at < at and fit.start.is_in(spans))

    days = span.suspect_by_day.entry_list().sorted_by(entry => entry.key)
    for done, each in days {
      invariant go_span_by_span(best)
        and best.all(fit => fit.start.at <= at and fit.start.is_in(spans))
      invariant best.all(
        fit => fit.start.at < at or done > 0 and fit.start.day <= days[done - 1].key
      )

      while joined[row].last < each.key {
        row += 1
        sold_before = 0
      }

      start = Start { at, day: each.key }
      fits = all_series.map(series => series.fit_from(start, row, F64(sold_before)))
      best.push(best_of(fits) else panic("there are shapes of noise"))
      sold_before += each.value
    }
  }

  best
}

// Still spans would make the records look more exact than they are. So each is joined to the span
// after it, or else is dropped if it sold nothing.
fn join_still(spans: [Span]) -> List<Span> {
  var joined = List<Span>()
  for at, span in spans {
    if at > 0 and spans[at - 1].is_still() and spans[at - 1].is_just_before(span) {
      joined[joined.size - 1].join(span)
    } else {
      joined.push(span)
    }
  }

  joined.filter(span => span.sold > 0 or not span.is_still())
}

// A span with the noise that it shares with the one before taken out (a Cholesky step).
data Row {
  carry: F64,   // how much of the previous row was added to this one
  weight: F64,  // one over the variance that's left
  gain: F64,
  sold: F64,
  days: F64,
  raw_suspect: F64,  // the carry depends on the start, so it's applied later
}

// The weighted sums of the rows' products. Those with the suspect's litres depend on the start.
data Sums {
  gain_gain: F64,
  gain_sold: F64,
  gain_days: F64,
  sold_sold: F64,
  sold_days: F64,
  days_days: F64,
  suspect_suspect: F64 = 0,
  suspect_gain: F64 = 0,
  suspect_sold: F64 = 0,
  suspect_days: F64 = 0,
}

data Series { rows: List<Row>, sums: Sums, log_variances: F64 }

fn Series.new(spans: [Span], noise: Noise, mended_on: Date?) -> Series {
  var rows = List<Row>()
  var previous = Row { carry: 0, weight: 0, gain: 0, sold: 0, days: 0, raw_suspect: 0 }
  for at, span in spans {
    shares_a_dip = at > 0 and spans[at - 1].is_just_before(span)
    overlap = if shares_a_dip { noise.from_dips / 2 } else { 0.0 }
    variance = if span.delivered > 0 { 1 + noise.from_delivery } else { 1.0 }
    is_mended = mended_on is some(date) and span.last >= date
    leaking_days = if is_mended { 0 } else { span.day_count() }
    carry = overlap * previous.weight
    previous = Row {
      carry,
      weight: 1 / (variance - carry * overlap),
      gain: F64(span.gain()) + carry * previous.gain,
      sold: F64(span.sold) + carry * previous.sold,
      days: F64(leaking_days) + carry * previous.days,
      raw_suspect: F64(span.sold_by_suspect()),
    }

    rows.push(previous)
  }

  sums = Sums {
    gain_gain: rows.sum(row => row.weight * row.gain * row.gain),
    gain_sold: rows.sum(row => row.weight * row.gain * row.sold),
    gain_days: rows.sum(row => row.weight * row.gain * row.days),
    sold_sold: rows.sum(row => row.weight * row.sold * row.sold),
    sold_days: rows.sum(row => row.weight * row.sold * row.days),
    days_days: rows.sum(row => row.weight * row.days * row.days),
  }

  Series { sums, log_variances: rows.sum(row => -row.weight.ln()), rows }
}

// `sold_before` is the suspect's litres in the start's row, on the days before the start.
fn Series.fit_from(self, start: Start, first_row: Int, sold_before: F64) -> Fit {
  claim result.start == start

  var sums = @sums, suspect = 0.0
  for since, row in @rows[first_row..] {
    overstated = if since == 0 { row.raw_suspect - sold_before } else { row.raw_suspect }
    suspect = overstated + row.carry * suspect
    sums.suspect_suspect += row.weight * suspect * suspect
    sums.suspect_gain += row.weight * suspect * row.gain
    sums.suspect_sold += row.weight * suspect * row.sold
    sums.suspect_days += row.weight * suspect * row.days
  }

  tight = sums.solve(@rows.size, may_leak: false)
  leaking = sums.solve(@rows.size, may_leak: true)
  has_leak = leaking.leak > 0 and leaking.misfit < tight.misfit
  best = if has_leak { leaking } else { tight }
  Fit {
    start,
    share: best.share,
    strength: best.strength,
    misfit: best.misfit + @log_variances,
    has_leak,
  }
}

data Solution { share: F64, leak: F64, strength: F64, misfit: F64 }

fn Sums.solve(self, row_count: Int, may_leak: Bool) -> Solution {
  // The noisier the records, the harder the drift and the leak are pulled toward zero. But the
  // noise is whatever the fit leaves over, so they're worked out in turn. A few rounds settle them.
  count = F64(row_count)
  var variance = max(@gain_gain / count, least_variance)
  var share = 0.0, leak = 0.0, information = 0.0, left_over = 0.0
  for _ in 0..5 {
    // Each sum first gives up the part that a leak could explain.
    to_leak = if may_leak { 1 / (@days_days + variance / (usual_leak * usual_leak)) } else { 0.0 }
    gain_sold = @gain_sold - @gain_days * @sold_days * to_leak
    sold_sold = @sold_sold - @sold_days * @sold_days * to_leak
    suspect_suspect = @suspect_suspect - @suspect_days * @suspect_days * to_leak
    suspect_gain = @suspect_gain - @suspect_days * @gain_days * to_leak
    suspect_sold = @suspect_sold - @suspect_days * @sold_days * to_leak

    drift_weight = sold_sold + variance / (usual_drift * usual_drift)
    information = suspect_suspect - suspect_sold * suspect_sold / drift_weight
    share = (suspect_gain - suspect_sold * gain_sold / drift_weight) / information
    drift = (gain_sold - share * suspect_sold) / drift_weight
    leak = (drift * @sold_days + share * @suspect_days - @gain_days) * to_leak
    left_over = @gain_gain - drift * @gain_sold - share * @suspect_gain + leak * @gain_days
    variance = max(left_over / (count - 2), least_variance)
  }

  Solution {
    share,
    leak,
    strength: share * (information / variance).sqrt(),
    misfit: count * variance.ln() + left_over / variance + if may_leak { leak_misfit } else { 0.0 },
  }
}
