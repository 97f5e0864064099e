// Measures how well a tank's gains are explained by an error that starts on each day.
//
// It fits this by generalized least squares, with the second term only from the start on:
//
//     gain = drift * (litres sold by all pumps) + share * (litres sold by the suspect)
//            - leak * days + surplus * (litres that a bias acts on) + noise
//
// The drift stands for what goes with trade, such as the small errors of sound pumps. The leak
// stands for what's lost each day whatever is sold, and is zero unless the records call for one.
//
// The surplus is zero too, unless they call for a bias. Dockets that are all out by one share act
// on what's delivered. Dips that all read high, from a wrong chart, act on each change of level. So
// each delivery seems to be over, and the tank seems to lose the same share of what's sold. Low
// dips do the reverse.
import sorted
import time { Date }
import ./records { Volume }
import ./tanks { Span }

// A sound tank's drift is expected to be within about this share of its sales. Without that, an
// error that was there from the first dip couldn't be told from drift.
pub const usual_drift = 0.003

// A leak is expected to be within about this many litres a day. It's only a weak pull toward zero,
// for when sales are too even to tell a leak from drift.
const usual_leak = 200.0

// Most tanks don't leak, so a fit with a leak has to be better by this much.
const leak_misfit = 4.0

// A leak that stops can mimic any onset, so it has to be better than a steady one by this much.
const mended_misfit = 12.0

// Biased dips or dockets are expected to be within about this share of the true figure.
const usual_bias = 0.03

// Most dips and dockets are right, so a fit with a bias has to be better by this much.
const bias_misfit = 4.0

// What an exact fit still pays for a leak, which is too little to choose between two starts. It
// pays more for wrong dips, so that they never outdo an exact answer from the dips as they are.
const least_leak_misfit = 0.001
const least_dips_misfit = 0.01

// The records can't tell high dips from a leak or the dockets, if the misfits are this close.
const rival_misfit = 6.0

pub const min_deliveries = 3  // Fewer don't show that the dips read low.
const same_step_spans = 3     // Steps that are this close may be one.

// However neatly the figures agree, they aren't trusted to better than a litre.
const least_variance = 1.0

// A day on which the error may have first shown in a sale, and the position of its span.
pub data Start { at: Int, day: Date }

pub data Fit {
  start: Start,
  share: F64,     // the part of the suspect's litres that stayed in the tank
  strength: F64,  // the share, counted in its own standard errors
  misfit: F64,    // minus twice the log of the likelihood, so lower is better
  drift: F64,
  leak: F64,
  surplus: F64,
  bias: Bias,
  unbiased_misfit: F64 = 0,  // once it's chosen for its start, the best there with no bias
}

fn Fit.has_leak(self) -> Bool { @leak > 0 }

fn Fit.has_high_dips(self) -> Bool { @bias is :dips and @surplus > 0 }

// The gain that this fit gives a span, apart from any surplus on its deliveries.
pub fn Fit.gain_from_trade(self, span: Span) -> F64 {
  overstated = span.suspect_by_day.entry_list().filter(entry => entry.key >= @start.day)
  drift = if @bias is :dips { @drift - @surplus } else { @drift }
  drift * F64(span.sold)
    + @share * F64(overstated.sum(entry => entry.value))
    - @leak * F64(span.day_count())
}

// Which of the tank's figures are all out by the same share.
pub type Bias = neither | dips | dockets

// The shape of the noise, in units of an ordinary span's variance. Each of these is tried, so the
// owner doesn't have to know how good their measurements are.
data Noise {
  // The part that comes from misread dips. A dip that's too high adds to one span's gain and takes
  // as much from the next, so this part doesn't build up over time as a real gain does.
  from_dips: F64,
  // What a span with a delivery has on top, since dockets aren't exact.
  from_delivery: F64,
}

const dip_noises = [0.0, 0.6, 0.9, 0.99]
const delivery_noises = [0.0, 3.0, 30.0]

pub spec fn Start.is_in(self, spans: [Span]) -> Bool {
  0 <= @at < spans.size and spans[@at].suspect_by_day.has(@day)
}

pub spec fn go_span_by_span(fits: [Fit]) -> Bool {
  every j in 0..fits.size {
    every i in 0..j {
      fits[i].start.at < fits[j].start.at
        or fits[i].start.at == fits[j].start.at and fits[i].start.day <= fits[j].start.day
    }
  }
}

// Returns the best fit for each day on which the suspect sold fuel, oldest first. The time grows
// with the number of those days times the number of spans.
pub fn fit_each_start(spans: [Span], tested_share: F64) -> List<Fit> {
  require spans.count(span => not span.is_still()) > 2

  claim go_span_by_span(result) and result.all(fit => fit.start.is_in(spans))

  steady = fit_with_leak(spans, [none])
  step = best_gain(steady) else return steady

  // A bias can stand in for the error in a span with a delivery, and so widen the range of starts.
  // That's left out if the tank shows nothing amiss but the error.
  if not step.has_leak() and step.bias is :neither {
    return steady.map(fit => Fit { ..fit, misfit: fit.unbiased_misfit })
  }

  if not step.has_leak() and not step.has_high_dips() { return steady }

  // A tank also starts to keep more fuel when its leak is mended, so there may be two steps.
  mended = fit_with_leak(spans, [step.start.day])
  other_step = best_of(mended) else panic("it has the same starts")
  if other_step.misfit + mended_misfit >= step.misfit { return steady }
  may_read_high = step.bias is not :neither or spans.all(span => span.delivered == 0)
  if may_read_high and is_same_step(step, other_step, tested_share) { return steady }

  // Either could be the mending.
  fit_with_leak(spans, [step.start.day, other_step.start.day])
}

fn best_of(fits: [Fit]) -> Fit? { fits.min_by(fit => fit.misfit) }

pub fn best_gain(fits: [Fit]) -> Fit? { best_of(fits.filter(fit => fit.share > 0)) }

pub fn median(values: [F64]) -> F64 {
  (sorted.quantiles(values, [0.5]) else panic("there are values, and all are finite"))[0]
}

// Rounding can even out what high dips lose each day. That looks like a leak that was mended just
// as a smaller error began, and then only the inspector's figure can choose.
fn is_same_step(whole: Fit, beside_mending: Fit, tested_share: F64) -> Bool {
  (whole.start.at - beside_mending.start.at).abs() <= same_step_spans
    and (whole.share - tested_share).abs() < (beside_mending.share - tested_share).abs()
}

// Tries a leak that's mended on each of these days, where none is a leak that goes on.
fn fit_with_leak(spans: [Span], mendings: [Date?]) -> List<Fit> {
  claim go_span_by_span(result) and result.all(fit => fit.start.is_in(spans))

  joined = join_still(spans)
  var all_series = List<Series>()
  for from_dips in dip_noises {
    for from_delivery in delivery_noises {
      noise = Noise { from_dips, from_delivery }
      for mended_on in mendings { all_series.push(Series(joined, noise, mended_on)) }
    }
  }

  // An error that began partway through a row left a gain from only the rest of its sales.
  var best = List<Fit>(), row = 0, sold_before: Volume = 0
  for at, span in spans {
    invariant go_span_by_span(best)
      and best.all(fit => fit.start.at < at and fit.start.is_in(spans))

    days = span.suspect_by_day.entry_list().sorted_by(entry => entry.key)
    for done, each in days {
      invariant go_span_by_span(best)
        and best.all(fit => fit.start.at <= at and fit.start.is_in(spans))
      invariant best.all(
        fit => fit.start.at < at or done > 0 and fit.start.day <= days[done - 1].key
      )

      while joined[row].last < each.key {
        row += 1
        sold_before = 0
      }

      start = Start { at, day: each.key }
      fits = all_series.flat_map(series => series.fit_from(start, row, F64(sold_before)))
      best.push(choose_among(fits))
      sold_before += each.value
    }
  }

  best
}

// Takes the fits of one start. Mistaking high dips for a leak or generous dockets, or the reverse,
// can leave a gain that isn't there. So if either would do, the gain has to be strong with both.
fn choose_among(fits: [Fit]) -> Fit {
  claim fits.any(fit => fit.start == result.start)

  unbiased = best_of(fits.filter(fit => fit.bias is :neither)) else panic("one has no leak or bias")
  best = best_of(fits) else panic("there are fits")
  rival = best_of(fits.filter(fit => fit.is_rival_of(best))) else best
  Fit { ..best, strength: min(best.strength, rival.strength), unbiased_misfit: unbiased.misfit }
}

fn Fit.is_rival_of(self, best: Fit) -> Bool {
  // It takes a leak and generous dockets together to mimic high dips, and such a fit has paid for
  // both.
  paid_twice = if @has_leak() and @bias is :dockets { bias_misfit } else { 0.0 }
  (@blames_high_dips_unlike(best) or best.blames_high_dips_unlike(self))
    and @misfit <= best.misfit + rival_misfit + paid_twice
}

// The other blames the dockets, or a leak that this one doesn't need.
fn Fit.blames_high_dips_unlike(self, other: Fit) -> Bool {
  @has_high_dips() and (other.bias is :dockets or other.has_leak() and not @has_leak())
}

// Still spans would make the records look more exact than they are. So each is joined to the span
// after it, or else is dropped if it sold nothing.
fn join_still(spans: [Span]) -> List<Span> {
  var joined = List<Span>()
  for at, span in spans {
    if at > 0 and spans[at - 1].is_still() and spans[at - 1].is_just_before(span) {
      joined[joined.size - 1].join(span)
    } else {
      joined.push(span)
    }
  }

  joined.filter(span => span.sold > 0 or not span.is_still())
}

// A span with the noise that it shares with the one before taken out (a Cholesky step).
data Row {
  carry: F64,   // how much of the previous row was added to this one
  weight: F64,  // one over the variance that's left
  gain: F64,
  sold: F64,
  days: F64,
  delivered: F64,
  raw_suspect: F64,  // the carry depends on the start, so it's applied later
}

// The weighted sums of the rows' products. Those with the suspect's litres depend on the start.
data Sums {
  gain_gain: F64,
  gain_sold: F64,
  gain_days: F64,
  sold_sold: F64,
  sold_days: F64,
  days_days: F64,
  delivered: BiasSums,
  suspect_suspect: F64 = 0,
  suspect_gain: F64 = 0,
  suspect_sold: F64 = 0,
  suspect_days: F64 = 0,
}

// The same, for the litres that a bias acts on times themselves and times each other column.
data BiasSums { own: F64, gain: F64, sold: F64, days: F64, suspect: F64 = 0 }

data Series { rows: List<Row>, sums: Sums, log_variances: F64, deliveries: Int }

fn Series.new(spans: [Span], noise: Noise, mended_on: Date?) -> Series {
  var rows = List<Row>()
  var previous = Row {
    carry: 0,
    weight: 0,
    gain: 0,
    sold: 0,
    days: 0,
    delivered: 0,
    raw_suspect: 0,
  }

  for at, span in spans {
    shares_a_dip = at > 0 and spans[at - 1].is_just_before(span)
    overlap = if shares_a_dip { noise.from_dips / 2 } else { 0.0 }
    variance = if span.delivered > 0 { 1 + noise.from_delivery } else { 1.0 }
    is_mended = mended_on is some(date) and span.last >= date
    leaking_days = if is_mended { 0 } else { span.day_count() }
    carry = overlap * previous.weight
    previous = Row {
      carry,
      weight: 1 / (variance - carry * overlap),
      gain: F64(span.gain()) + carry * previous.gain,
      sold: F64(span.sold) + carry * previous.sold,
      days: F64(leaking_days) + carry * previous.days,
      delivered: F64(span.delivered) + carry * previous.delivered,
      raw_suspect: F64(span.sold_by_suspect()),
    }

    rows.push(previous)
  }

  sums = Sums {
    gain_gain: rows.sum(row => row.weight * row.gain * row.gain),
    gain_sold: rows.sum(row => row.weight * row.gain * row.sold),
    gain_days: rows.sum(row => row.weight * row.gain * row.days),
    sold_sold: rows.sum(row => row.weight * row.sold * row.sold),
    sold_days: rows.sum(row => row.weight * row.sold * row.days),
    days_days: rows.sum(row => row.weight * row.days * row.days),
    delivered: BiasSums {
      own: rows.sum(row => row.weight * row.delivered * row.delivered),
      gain: rows.sum(row => row.weight * row.delivered * row.gain),
      sold: rows.sum(row => row.weight * row.delivered * row.sold),
      days: rows.sum(row => row.weight * row.delivered * row.days),
    },
  }

  deliveries = spans.count(span => span.delivered > 0)
  Series { sums, log_variances: rows.sum(row => -row.weight.ln()), rows, deliveries }
}

// Returns the fits for each bias, with and without a leak. `sold_before` is the suspect's litres
// in the start's row, on the days before the start.
fn Series.fit_from(self, start: Start, first_row: Int, sold_before: F64) -> List<Fit> {
  claim result.all(fit => fit.start == start)

  var sums = @sums, suspect = 0.0
  for since, row in @rows[first_row..] {
    overstated = if since == 0 { row.raw_suspect - sold_before } else { row.raw_suspect }
    suspect = overstated + row.carry * suspect
    sums.suspect_suspect += row.weight * suspect * suspect
    sums.suspect_gain += row.weight * suspect * row.gain
    sums.suspect_sold += row.weight * suspect * row.sold
    sums.suspect_days += row.weight * suspect * row.days
    sums.delivered.suspect += row.weight * suspect * row.delivered
  }

  var fits = List<Fit>()
  for bias in Bias.all {
    if bias is :dockets and @deliveries == 0 { continue }
    for has_leak in [false, true] {
      Solution { share, drift, leak, surplus, strength, misfit } =
        sums.solve(@rows.size, bias, has_leak)

      // As gains, these would explain away an error that's older than the dips. So they have to be
      // losses, unless there are deliveries to show that the dips read low.
      if has_leak and not (leak > 0) { continue }
      if bias is :dips and not (surplus > 0) and @deliveries < min_deliveries { continue }
      fits.push(Fit {
        start,
        share,
        strength,
        misfit: misfit + @log_variances,
        drift,
        leak,
        surplus,
        bias,
      })
    }
  }

  fits
}

fn Sums.of_bias(self, bias: Bias) -> BiasSums {
  match bias {
    :neither => BiasSums { own: 0, gain: 0, sold: 0, days: 0 }
    :dockets => @delivered
    // The level changes by what's delivered less what's sold.
    :dips => BiasSums {
      own: @delivered.own - 2 * @delivered.sold + @sold_sold,
      gain: @delivered.gain - @gain_sold,
      sold: @delivered.sold - @sold_sold,
      days: @delivered.days - @sold_days,
      suspect: @delivered.suspect - @suspect_sold,
    }
  }
}

// Each sum gives up the part that a bias could explain.
fn Sums.less_bias(self, biased: BiasSums, to_bias: F64) -> Sums {
  Sums {
    ..self,
    gain_gain: @gain_gain - biased.gain * biased.gain * to_bias,
    gain_sold: @gain_sold - biased.gain * biased.sold * to_bias,
    gain_days: @gain_days - biased.gain * biased.days * to_bias,
    sold_sold: @sold_sold - biased.sold * biased.sold * to_bias,
    sold_days: @sold_days - biased.sold * biased.days * to_bias,
    days_days: @days_days - biased.days * biased.days * to_bias,
    suspect_suspect: @suspect_suspect - biased.suspect * biased.suspect * to_bias,
    suspect_gain: @suspect_gain - biased.suspect * biased.gain * to_bias,
    suspect_sold: @suspect_sold - biased.suspect * biased.sold * to_bias,
    suspect_days: @suspect_days - biased.suspect * biased.days * to_bias,
  }
}

data Solution { share: F64, drift: F64, leak: F64, surplus: F64, strength: F64, misfit: F64 }

fn Sums.solve(self, row_count: Int, bias: Bias, may_leak: Bool) -> Solution {
  // The noisier the records, the harder all but the share are pulled toward zero. But the noise is
  // whatever the fit leaves over, so they're worked out in turn. A few rounds settle them.
  count = F64(row_count)
  biased = @of_bias(bias)
  var variance = least_variance
  var share = 0.0, drift = 0.0, leak = 0.0, surplus = 0.0, information = 0.0, left_over = 0.0
  for _ in 0..5 {
    to_bias = 1 / (biased.own + variance / (usual_bias * usual_bias))
    rest = @less_bias(biased, to_bias)

    // Each sum then gives up the part that a leak could explain.
    leak_weight = rest.days_days + variance / (usual_leak * usual_leak)
    to_leak = if may_leak { 1 / leak_weight } else { 0.0 }
    gain_sold = rest.gain_sold - rest.gain_days * rest.sold_days * to_leak
    sold_sold = rest.sold_sold - rest.sold_days * rest.sold_days * to_leak
    suspect_suspect = rest.suspect_suspect - rest.suspect_days * rest.suspect_days * to_leak
    suspect_gain = rest.suspect_gain - rest.suspect_days * rest.gain_days * to_leak
    suspect_sold = rest.suspect_sold - rest.suspect_days * rest.sold_days * to_leak

    drift_weight = sold_sold + variance / (usual_drift * usual_drift)
    information = suspect_suspect - suspect_sold * suspect_sold / drift_weight
    share = (suspect_gain - suspect_sold * gain_sold / drift_weight) / information
    drift = (gain_sold - share * suspect_sold) / drift_weight
    leak = (drift * rest.sold_days + share * rest.suspect_days - rest.gain_days) * to_leak
    surplus =
      (biased.gain - drift * biased.sold - share * biased.suspect + leak * biased.days) * to_bias
    left_over =
      rest.gain_gain - drift * rest.gain_sold - share * rest.suspect_gain + leak * rest.gain_days
    variance = max(left_over / (count - 2), least_variance)
  }

  // A leak and wrong dips are unlikely, and more so if they're large. But records that one explains
  // exactly leave no room for that doubt, so it's never held to be worse than what's left over.
  for_leak_size = (leak / usual_leak).powi(2)
  for_dips_size = if bias is :dips { (surplus / usual_bias).powi(2) } else { 0.0 }
  unexplained = left_over / variance - for_leak_size - for_dips_size
  for_leak = if may_leak {
    unexplained.clamp(least_leak_misfit, leak_misfit + for_leak_size)
  } else {
    0.0
  }

  for_bias = match bias {
    :neither => 0.0
    :dips => unexplained.clamp(least_dips_misfit, bias_misfit + for_dips_size)
    :dockets => bias_misfit
  }

  Solution {
    share,
    drift,
    leak,
    surplus,
    strength: share * (information / variance).sqrt(),
    misfit: count * variance.ln() + unexplained + for_leak + for_bias,
  }
}
