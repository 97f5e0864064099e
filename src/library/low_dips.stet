// Allows for dips that all read low, from a wrong chart.
//
// Low dips understate each fall in level, so the tank seems to keep a share of all that's sold, as
// it would from an old error. What gives them away is that each delivery comes up short by that
// share.
import sorted
import ./explanations
import ./fitting { Candidate }
import ./least_squares { Solution }
import ./records { Volume }
import ./tanks { Span }

// A delivery that's short by this share or more is a mistake, such as a docket with the wrong date.
const mistaken_shortfall = 0.5

// Does what `fitting.fit_each_start` does. But if the deliveries show that the dips read low, a
// gain is only as strong as it is once they're put right.
pub fn fit_each_start(usable: [Span], set_aside: [Span], tested_share: F64) -> List<Candidate> {
  claim fitting.go_span_by_span(result) and result.all(each => each.start.is_in(usable))

  as_read = fitting.fit_each_start(usable, tested_share)
  best = fitting.best_gain(as_read) else return as_read
  shortfall = usual_shortfall(shortfalls_in(usable, best) + shortfalls_in(set_aside, best))
    else return as_read
  put_right = fitting.fit_each_start(usable.map(span => corrected(span, shortfall)), tested_share)

  // The deliveries may really have been short, so the dips as they were read can still fit better.
  List.filled_by(as_read.size, at => {
    (read, right) = (as_read[at], put_right[at])
    better = if right.misfit <= read.misfit { right } else { read }
    Candidate { ..better, start: read.start, strength: min(better.strength, right.strength) }
  })
}

// The share that each span's deliveries are short by. It's measured from the fit, so that neither a
// leak nor the pump's error counts toward it.
fn shortfalls_in(spans: [Span], best: Candidate) -> List<F64> {
  spans
    .filter(span => span.delivered > 0)
    .map(span => (gain_from_trade(span, best) - F64(span.gain())) / F64(span.delivered))
    .filter(share => share < mistaken_shortfall)
}

// The gain that the best start's fit gives a span, apart from any surplus on its deliveries.
fn gain_from_trade(span: Span, best: Candidate) -> F64 {
  Solution { share, drift, leak, surplus, .. } = best.fit.solution
  overstated = span.suspect_by_day.entry_list().filter(entry => entry.key >= best.start.day)
  with_trade = if best.fit.explanation.bias is :dips { drift - surplus } else { drift }
  with_trade * F64(span.sold)
    + share * F64(overstated.sum(entry => entry.value))
    - leak * F64(span.day_count())
}

// There's one only if three deliveries in four are short by more than a sound tank drifts.
fn usual_shortfall(shortfalls: [F64]) -> F64? {
  if shortfalls.size < explanations.min_deliveries { return none }
  quartiles = sorted.quantiles(shortfalls, [0.25, 0.5]) else panic("they're all finite")
  if quartiles[0] > least_squares.usual_drift { quartiles[1] } else { none }
}

fn corrected(span: Span, shortfall: F64) -> Span {
  level_change = Volume.from_float(F64(span.level_change) / (1 - shortfall), :half_up)
    else panic("it's at most doubled")
  Span { ..span, level_change }
}
