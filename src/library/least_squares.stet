// Solves for a tank's gains by generalized least squares, with the second term only from the
// error's start on:
//
//     gain = drift * (litres sold by all pumps) + share * (litres sold by the suspect)
//            - leak * days + surplus * (litres that a bias acts on) + noise
//
// The drift stands for what goes with trade, such as the small errors of sound pumps. The leak
// stands for what's lost each day whatever is sold. The caller says whether there's a leak or a
// bias, and judges the answer.
import time { Date }
import ./tanks { Span }

// A sound tank's drift is expected to be within about this share of its sales. Without that, an
// error that was there from the first dip couldn't be told from drift.
pub const usual_drift = 0.003

// A leak is expected to be within about this many litres a day. It's only a weak pull toward zero,
// for when sales are too even to tell a leak from drift.
pub const usual_leak = 200.0

// Biased dips or dockets are expected to be within about this share of the true figure.
pub const usual_bias = 0.03

// However neatly the figures agree, they aren't trusted to better than a litre.
const least_variance = 1.0

// Which of the tank's figures are all out by the same share. Dockets act on what's delivered. Dips
// that all read high, from a wrong chart, act on each change of level. So each delivery seems to be
// over, and the tank seems to lose the same share of what's sold. Low dips do the reverse.
pub type Bias = neither | dips | dockets

pub data Solution {
  share: F64,     // the part of the suspect's litres that stayed in the tank
  strength: F64,  // the share, counted in its own standard errors
  drift: F64,
  leak: F64,
  surplus: F64,
  // These are parts of minus twice the log of the likelihood. The first is for the noise's size.
  // The second is for the gains that the terms miss, and for each term's distance from zero.
  noise_misfit: F64,
  left_over: F64,
}

// The shape of the noise, in units of an ordinary span's variance. Each of these is tried, so the
// owner doesn't have to know how good their measurements are.
data Noise {
  // The part that comes from misread dips. A dip that's too high adds to one span's gain and takes
  // as much from the next, so this part doesn't build up over time as a real gain does.
  from_dips: F64,
  // What a span with a delivery has on top, since dockets aren't exact.
  from_delivery: F64,
}

const dip_noises = [0.0, 0.6, 0.9, 0.99]
const delivery_noises = [0.0, 3.0, 30.0]

// A span with the noise that it shares with the one before taken out (a Cholesky step).
data Row {
  carry: F64,   // how much of the previous row was added to this one
  weight: F64,  // one over the variance that's left
  gain: F64,
  sold: F64,
  days: F64,
  delivered: F64,
  raw_suspect: F64,  // the carry depends on the start, so it's applied later
}

// The weighted sums of the rows' products. Those with the suspect's litres depend on the start.
data Sums {
  gain_gain: F64,
  gain_sold: F64,
  gain_days: F64,
  sold_sold: F64,
  sold_days: F64,
  days_days: F64,
  delivered: BiasSums,
  suspect_suspect: F64 = 0,
  suspect_gain: F64 = 0,
  suspect_sold: F64 = 0,
  suspect_days: F64 = 0,
}

// The same, for the litres that a bias acts on times themselves and times each other column.
data BiasSums { own: F64, gain: F64, sold: F64, days: F64, suspect: F64 = 0 }

// A tank's spans, weighted for one shape of noise and one end to its leak.
pub type Series { rows: List<Row>, sums: Sums, shape_misfit: F64, deliveries: Int }

// Returns a series for each shape of noise and each day of mending, where none is a leak that goes
// on. Each has a row for each span.
pub fn all_series(spans: [Span], mendings: [Date?]) -> List<Series> {
  var all = List<Series>()
  for from_dips in dip_noises {
    for from_delivery in delivery_noises {
      noise = Noise { from_dips, from_delivery }
      for mended_on in mendings { all.push(Series(spans, noise, mended_on)) }
    }
  }

  all
}

fn Series.new(spans: [Span], noise: Noise, mended_on: Date?) -> Series {
  var rows = List<Row>()
  var previous = Row {
    carry: 0,
    weight: 0,
    gain: 0,
    sold: 0,
    days: 0,
    delivered: 0,
    raw_suspect: 0,
  }

  for at, span in spans {
    shares_a_dip = at > 0 and spans[at - 1].is_just_before(span)
    overlap = if shares_a_dip { noise.from_dips / 2 } else { 0.0 }
    variance = if span.delivered > 0 { 1 + noise.from_delivery } else { 1.0 }
    is_mended = mended_on is some(date) and span.last >= date
    leaking_days = if is_mended { 0 } else { span.day_count() }
    carry = overlap * previous.weight
    previous = Row {
      carry,
      weight: 1 / (variance - carry * overlap),
      gain: F64(span.gain()) + carry * previous.gain,
      sold: F64(span.sold) + carry * previous.sold,
      days: F64(leaking_days) + carry * previous.days,
      delivered: F64(span.delivered) + carry * previous.delivered,
      raw_suspect: F64(span.sold_by_suspect()),
    }

    rows.push(previous)
  }

  sums = Sums {
    gain_gain: rows.sum(row => row.weight * row.gain * row.gain),
    gain_sold: rows.sum(row => row.weight * row.gain * row.sold),
    gain_days: rows.sum(row => row.weight * row.gain * row.days),
    sold_sold: rows.sum(row => row.weight * row.sold * row.sold),
    sold_days: rows.sum(row => row.weight * row.sold * row.days),
    days_days: rows.sum(row => row.weight * row.days * row.days),
    delivered: BiasSums {
      own: rows.sum(row => row.weight * row.delivered * row.delivered),
      gain: rows.sum(row => row.weight * row.delivered * row.gain),
      sold: rows.sum(row => row.weight * row.delivered * row.sold),
      days: rows.sum(row => row.weight * row.delivered * row.days),
    },
  }

  deliveries = spans.count(span => span.delivered > 0)
  Series { sums, shape_misfit: rows.sum(row => -row.weight.ln()), rows, deliveries }
}

// A series summed up for one start of the error.
pub type Equations {
  sums: Sums,
  row_count: Int,
  pub deliveries: Int,    // how many of the rows have one
  pub shape_misfit: F64,  // the part of the misfit that makes shapes of noise comparable
}

// `sold_before` is the suspect's litres in the start's row, on the days before the start.
pub fn Series.equations_from(self, first_row: Int, sold_before: F64) -> Equations {
  var sums = @sums, suspect = 0.0
  for since, row in @rows[first_row..] {
    overstated = if since == 0 { row.raw_suspect - sold_before } else { row.raw_suspect }
    suspect = overstated + row.carry * suspect
    sums.suspect_suspect += row.weight * suspect * suspect
    sums.suspect_gain += row.weight * suspect * row.gain
    sums.suspect_sold += row.weight * suspect * row.sold
    sums.suspect_days += row.weight * suspect * row.days
    sums.delivered.suspect += row.weight * suspect * row.delivered
  }

  Equations { sums, row_count: @rows.size, deliveries: @deliveries, shape_misfit: @shape_misfit }
}

fn Sums.of_bias(self, bias: Bias) -> BiasSums {
  match bias {
    :neither => BiasSums { own: 0, gain: 0, sold: 0, days: 0 }
    :dockets => @delivered
    // The level changes by what's delivered less what's sold.
    :dips => BiasSums {
      own: @delivered.own - 2 * @delivered.sold + @sold_sold,
      gain: @delivered.gain - @gain_sold,
      sold: @delivered.sold - @sold_sold,
      days: @delivered.days - @sold_days,
      suspect: @delivered.suspect - @suspect_sold,
    }
  }
}

// Each sum gives up the part that a bias could explain.
fn Sums.less_bias(self, biased: BiasSums, to_bias: F64) -> Sums {
  Sums {
    ..self,
    gain_gain: @gain_gain - biased.gain * biased.gain * to_bias,
    gain_sold: @gain_sold - biased.gain * biased.sold * to_bias,
    gain_days: @gain_days - biased.gain * biased.days * to_bias,
    sold_sold: @sold_sold - biased.sold * biased.sold * to_bias,
    sold_days: @sold_days - biased.sold * biased.days * to_bias,
    days_days: @days_days - biased.days * biased.days * to_bias,
    suspect_suspect: @suspect_suspect - biased.suspect * biased.suspect * to_bias,
    suspect_gain: @suspect_gain - biased.suspect * biased.gain * to_bias,
    suspect_sold: @suspect_sold - biased.suspect * biased.sold * to_bias,
    suspect_days: @suspect_days - biased.suspect * biased.days * to_bias,
  }
}

pub fn Equations.solve(self, bias: Bias, may_leak: Bool) -> Solution {
  // The noisier the records, the harder all but the share are pulled toward zero. But the noise is
  // whatever the fit leaves over, so they're worked out in turn. A few rounds settle them.
  count = F64(@row_count)
  biased = @sums.of_bias(bias)
  var variance = least_variance
  var share = 0.0, drift = 0.0, leak = 0.0, surplus = 0.0, information = 0.0, left_over = 0.0
  for _ in 0..5 {
    to_bias = 1 / (biased.own + variance / (usual_bias * usual_bias))
    rest = @sums.less_bias(biased, to_bias)

    // Each sum then gives up the part that a leak could explain.
    leak_weight = rest.days_days + variance / (usual_leak * usual_leak)
    to_leak = if may_leak { 1 / leak_weight } else { 0.0 }
    gain_sold = rest.gain_sold - rest.gain_days * rest.sold_days * to_leak
    sold_sold = rest.sold_sold - rest.sold_days * rest.sold_days * to_leak
    suspect_suspect = rest.suspect_suspect - rest.suspect_days * rest.suspect_days * to_leak
    suspect_gain = rest.suspect_gain - rest.suspect_days * rest.gain_days * to_leak
    suspect_sold = rest.suspect_sold - rest.suspect_days * rest.sold_days * to_leak

    drift_weight = sold_sold + variance / (usual_drift * usual_drift)
    information = suspect_suspect - suspect_sold * suspect_sold / drift_weight
    share = (suspect_gain - suspect_sold * gain_sold / drift_weight) / information
    drift = (gain_sold - share * suspect_sold) / drift_weight
    leak = (drift * rest.sold_days + share * rest.suspect_days - rest.gain_days) * to_leak
    surplus =
      (biased.gain - drift * biased.sold - share * biased.suspect + leak * biased.days) * to_bias
    left_over =
      rest.gain_gain - drift * rest.gain_sold - share * rest.suspect_gain + leak * rest.gain_days
    variance = max(left_over / (count - 2), least_variance)
  }

  Solution {
    share,
    strength: share * (information / variance).sqrt(),
    drift,
    leak,
    surplus,
    noise_misfit: count * variance.ln(),
    left_over: left_over / variance,
  }
}
