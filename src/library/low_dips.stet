// Measures and corrects dips that all read low, from a wrong chart.
//
// Low dips understate each fall in level, so the tank seems to keep a share of all that's sold, as
// it would from an old error. What gives them away is that each delivery comes up short by that
// share.
//
// They're allowed for in two ways, since each misses tanks that the other catches:
// - The fit can blame the dips, in explanations.stet. But it sees only the usable spans, and a
//   large delivery that's short by a few percent is set aside before it looks.
// - This module looks at every delivery, set aside or not, and the search is run again on dips that
//   are put right. But it needs spans with no delivery to compare with. If there's one between
//   every two dips, none stands out as short.
import sorted
import time { Date }
import ./explanations { Fit, min_deliveries }
import ./least_squares { Solution, usual_drift }
import ./records { Volume }
import ./tanks { Span }

// A delivery that's short by this share or more is a mistake, such as a docket with the wrong date.
const mistaken_shortfall = 0.5

// The share that the dips read low by. There's one only if three deliveries in four are short by
// more than a sound tank drifts. It takes the tank's best fit, and the day that its error began.
pub fn usual_shortfall(usable: [Span], set_aside: [Span], fit: Fit, began: Date) -> F64? {
  shortfalls = shortfalls_in(usable, fit, began) + shortfalls_in(set_aside, fit, began)
  if shortfalls.size < min_deliveries { return none }
  quartiles = sorted.quantiles(shortfalls, [0.25, 0.5]) else panic("they're all finite")
  if quartiles[0] > usual_drift { quartiles[1] } else { none }
}

// The share that each span's deliveries are short by. It's measured from the fit, so that neither a
// leak nor the pump's error counts toward it.
fn shortfalls_in(spans: [Span], fit: Fit, began: Date) -> List<F64> {
  spans
    .filter(span => span.delivered > 0)
    .map(span => (gain_from_trade(span, fit, began) - F64(span.gain())) / F64(span.delivered))
    .filter(share => share < mistaken_shortfall)
}

// The gain that the fit gives a span, apart from any surplus on its deliveries.
fn gain_from_trade(span: Span, fit: Fit, began: Date) -> F64 {
  Solution { share, drift, leak, surplus, .. } = fit.solution
  overstated = span.suspect_by_day.entry_list().filter(entry => entry.key >= began)
  with_trade = if fit.explanation.bias is :dips { drift - surplus } else { drift }
  with_trade * F64(span.sold)
    + share * F64(overstated.sum(entry => entry.value))
    - leak * F64(span.day_count())
}

pub fn put_right(spans: [Span], shortfall: F64) -> List<Span> {
  spans.map(span => {
    level_change = Volume.from_float(F64(span.level_change) / (1 - shortfall), :half_up)
      else panic("it's at most doubled")
    Span { ..span, level_change }
  })
}
