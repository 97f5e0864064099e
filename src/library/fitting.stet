// Measures how well a tank's gains are explained by an error that starts on each day.
import sorted
import time { Date }
import ./least_squares { Bias, Equations, Solution, usual_bias, usual_leak }
import ./records { Volume }
import ./tanks { Span }

// Most tanks don't leak, so a fit with a leak has to be better by this much.
const leak_misfit = 4.0

// A leak that stops can mimic any onset, so it has to be better than a steady one by this much.
const mended_misfit = 12.0

// Most dips and dockets are right, so a fit with a bias has to be better by this much.
const bias_misfit = 4.0

// What an exact fit still pays for a leak, which is too little to choose between two starts. It
// pays more for wrong dips, so that they never outdo an exact answer from the dips as they are.
const least_leak_misfit = 0.001
const least_dips_misfit = 0.01

// The records can't tell high dips from a leak or the dockets, if the misfits are this close.
const rival_misfit = 6.0

pub const min_deliveries = 3  // Fewer don't show that the dips read low.
const same_step_spans = 3     // Steps that are this close may be one.

// A day on which the error may have first shown in a sale, and the position of its span.
pub data Start { at: Int, day: Date }

pub data Fit {
  start: Start,
  share: F64,     // the part of the suspect's litres that stayed in the tank
  strength: F64,  // the share, counted in its own standard errors
  misfit: F64,    // minus twice the log of the likelihood, so lower is better
  drift: F64,
  leak: F64,
  surplus: F64,
  bias: Bias,
  unbiased_misfit: F64 = 0,  // once it's chosen for its start, the best there with no bias
}

fn Fit.has_leak(self) -> Bool { @leak > 0 }

fn Fit.has_high_dips(self) -> Bool { @bias is :dips and @surplus > 0 }

// The gain that this fit gives a span, apart from any surplus on its deliveries.
pub fn Fit.gain_from_trade(self, span: Span) -> F64 {
  overstated = span.suspect_by_day.entry_list().filter(entry => entry.key >= @start.day)
  drift = if @bias is :dips { @drift - @surplus } else { @drift }
  drift * F64(span.sold)
    + @share * F64(overstated.sum(entry => entry.value))
    - @leak * F64(span.day_count())
}

pub spec fn Start.is_in(self, spans: [Span]) -> Bool {
  0 <= @at < spans.size and spans[@at].suspect_by_day.has(@day)
}

pub spec fn go_span_by_span(fits: [Fit]) -> Bool {
  every j in 0..fits.size {
    every i in 0..j {
      fits[i].start.at < fits[j].start.at
        or fits[i].start.at == fits[j].start.at and fits[i].start.day <= fits[j].start.day
    }
  }
}

// Returns the best fit for each day on which the suspect sold fuel, oldest first. The time grows
// with the number of those days times the number of spans.
pub fn fit_each_start(spans: [Span], tested_share: F64) -> List<Fit> {
  require spans.count(span => not span.is_still()) > 2

  claim go_span_by_span(result) and result.all(fit => fit.start.is_in(spans))

  steady = fit_with_leak(spans, [none])
  step = best_gain(steady) else return steady

  // A bias can stand in for the error in a span with a delivery, and so widen the range of starts.
  // That's left out if the tank shows nothing amiss but the error.
  if not step.has_leak() and step.bias is :neither {
    return steady.map(fit => Fit { ..fit, misfit: fit.unbiased_misfit })
  }

  if not step.has_leak() and not step.has_high_dips() { return steady }

  // A tank also starts to keep more fuel when its leak is mended, so there may be two steps.
  mended = fit_with_leak(spans, [step.start.day])
  other_step = best_of(mended) else panic("it has the same starts")
  if other_step.misfit + mended_misfit >= step.misfit { return steady }
  may_read_high = step.bias is not :neither or spans.all(span => span.delivered == 0)
  if may_read_high and is_same_step(step, other_step, tested_share) { return steady }

  // Either could be the mending.
  fit_with_leak(spans, [step.start.day, other_step.start.day])
}

fn best_of(fits: [Fit]) -> Fit? { fits.min_by(fit => fit.misfit) }

pub fn best_gain(fits: [Fit]) -> Fit? { best_of(fits.filter(fit => fit.share > 0)) }

pub fn median(values: [F64]) -> F64 {
  (sorted.quantiles(values, [0.5]) else panic("there are values, and all are finite"))[0]
}

// Rounding can even out what high dips lose each day. That looks like a leak that was mended just
// as a smaller error began, and then only the inspector's figure can choose.
fn is_same_step(whole: Fit, beside_mending: Fit, tested_share: F64) -> Bool {
  (whole.start.at - beside_mending.start.at).abs() <= same_step_spans
    and (whole.share - tested_share).abs() < (beside_mending.share - tested_share).abs()
}

// Tries a leak that's mended on each of these days, where none is a leak that goes on.
fn fit_with_leak(spans: [Span], mendings: [Date?]) -> List<Fit> {
  claim go_span_by_span(result) and result.all(fit => fit.start.is_in(spans))

  joined = join_still(spans)
  all_series = least_squares.all_series(joined, mendings)

  // An error that began partway through a row left a gain from only the rest of its sales.
  var best = List<Fit>(), row = 0, sold_before: Volume = 0
  for at, span in spans {
    invariant go_span_by_span(best)
      and best.all(fit => fit.start.at < at and fit.start.is_in(spans))

    days = span.suspect_by_day.entry_list().sorted_by(entry => entry.key)
    for done, each in days {
      invariant go_span_by_span(best)
        and best.all(fit => fit.start.at <= at and fit.start.is_in(spans))
      invariant best.all(
        fit => fit.start.at < at or done > 0 and fit.start.day <= days[done - 1].key
      )

      while joined[row].last < each.key {
        row += 1
        sold_before = 0
      }

      start = Start { at, day: each.key }
      fits =
        all_series.flat_map(series => fits_to(series.equations_from(row, F64(sold_before)), start))
      best.push(choose_among(fits))
      sold_before += each.value
    }
  }

  best
}

// Returns the fits for each bias, with and without a leak.
fn fits_to(equations: Equations, start: Start) -> List<Fit> {
  claim result.all(fit => fit.start == start)

  var fits = List<Fit>()
  for bias in Bias.all {
    if bias is :dockets and equations.deliveries == 0 { continue }
    for has_leak in [false, true] {
      solution = equations.solve(bias, has_leak)
      Solution { share, drift, leak, surplus, strength, .. } = solution

      // As gains, these would explain away an error that's older than the dips. So they have to be
      // losses, unless there are deliveries to show that the dips read low.
      if has_leak and not (leak > 0) { continue }
      if bias is :dips and not (surplus > 0) and equations.deliveries < min_deliveries { continue }
      misfit = misfit_of(solution, bias, has_leak) + equations.shape_misfit
      fits.push(Fit { start, share, strength, misfit, drift, leak, surplus, bias })
    }
  }

  fits
}

fn misfit_of(solution: Solution, bias: Bias, has_leak: Bool) -> F64 {
  // A leak and wrong dips are unlikely, and more so if they're large. But records that one explains
  // exactly leave no room for that doubt, so it's never held to be worse than what's left over.
  for_leak_size = (solution.leak / usual_leak).powi(2)
  for_dips_size = if bias is :dips { (solution.surplus / usual_bias).powi(2) } else { 0.0 }
  unexplained = solution.left_over - for_leak_size - for_dips_size
  for_leak = if has_leak {
    unexplained.clamp(least_leak_misfit, leak_misfit + for_leak_size)
  } else {
    0.0
  }

  for_bias = match bias {
    :neither => 0.0
    :dips => unexplained.clamp(least_dips_misfit, bias_misfit + for_dips_size)
    :dockets => bias_misfit
  }

  solution.noise_misfit + unexplained + for_leak + for_bias
}

// Takes the fits of one start. Mistaking high dips for a leak or generous dockets, or the reverse,
// can leave a gain that isn't there. So if either would do, the gain has to be strong with both.
fn choose_among(fits: [Fit]) -> Fit {
  claim fits.any(fit => fit.start == result.start)

  unbiased = best_of(fits.filter(fit => fit.bias is :neither)) else panic("one has no leak or bias")
  best = best_of(fits) else panic("there are fits")
  rival = best_of(fits.filter(fit => fit.is_rival_of(best))) else best
  Fit { ..best, strength: min(best.strength, rival.strength), unbiased_misfit: unbiased.misfit }
}

fn Fit.is_rival_of(self, best: Fit) -> Bool {
  // It takes a leak and generous dockets together to mimic high dips, and such a fit has paid for
  // both.
  paid_twice = if @has_leak() and @bias is :dockets { bias_misfit } else { 0.0 }
  (@blames_high_dips_unlike(best) or best.blames_high_dips_unlike(self))
    and @misfit <= best.misfit + rival_misfit + paid_twice
}

// The other blames the dockets, or a leak that this one doesn't need.
fn Fit.blames_high_dips_unlike(self, other: Fit) -> Bool {
  @has_high_dips() and (other.bias is :dockets or other.has_leak() and not @has_leak())
}

// Still spans would make the records look more exact than they are. So each is joined to the span
// after it, or else is dropped if it sold nothing.
fn join_still(spans: [Span]) -> List<Span> {
  var joined = List<Span>()
  for at, span in spans {
    if at > 0 and spans[at - 1].is_still() and spans[at - 1].is_just_before(span) {
      joined[joined.size - 1].join(span)
    } else {
      joined.push(span)
    }
  }

  joined.filter(span => span.sold > 0 or not span.is_still())
}
