// Looks for the day when sales and tank levels began to part, and judges the evidence for it.
import sorted
import time { Date }
import ./faults { Fault }
import ./fitting { Fit }
import ./records { Policy }
import ./tanks { Span }

// The days before the last passed test show how the tank behaves when the pump is sound. Older ones
// would add little, and might reflect a leak or a pump that's long gone.
const baseline_days = 90

const min_spans = 7  // Fewer don't show how noisy the records are.
const min_spans_since_onset = 3  // A shorter gain could be one misread dip.
const size_factor = 2.0  // how far the tank's measure of the error may be from the inspector's

// Starts whose misfit is this close to the best make up roughly a 95% range.
const plausible_misfit = 6.0

pub data Onset {
  day: Date,        // the likeliest
  earliest: Date?,  // none if the error may be older than the tank's records
  latest: Date,
  share: F64,  // the part of the pump's litres that has stayed in the tank since
  strength: F64,
}

pub type Weakness = too_few_dips | other_suspect | no_clear_gain | wrong_size | too_brief
pub type Finding = clear(Onset) | weak(Weakness)

pub data Evidence {
  finding: Finding,
  set_aside: List<Span>,  // too far out to be the pump's doing, so worth checking for a mistake
}

// Takes the spans of the faulty pump's tank, oldest first.
pub fn weigh(spans: [Span], fault: Fault, policy: Policy) -> Evidence {
  tested_share = fault.overstatement.share()

  // The dips may go back further than the sales that were supplied.
  with_sales = spans[(spans.find_where(span => span.sold > 0) else spans.size)..]
  relevant = with_sales.filter(span => is_relevant(span, fault))

  // A tank can't say which of two faulty pumps its gain came from.
  attributable = relevant.filter(span => not span.has_other_suspect)
  if attributable.size < min_spans <= relevant.size {
    return Evidence { finding: :weak(:other_suspect), set_aside: [] }
  }

  (usable, set_aside) = screen(attributable, tested_share)
  Evidence { finding: search(usable, tested_share, policy), set_aside }
}

fn is_relevant(span: Span, fault: Fault) -> Bool {
  if fault.earlier_fault_ended_on is some(ended) and span.first <= ended { return false }
  if fault.cleared_on is some(cleared) and time.days_between(span.last, cleared) >= baseline_days {
    return false
  }

  span.last <= fault.failed_on
}

// Splits the spans into the usable ones and the wild ones. One lost docket or mistyped dip can be
// worth more litres than the whole fault, and would drown it.
fn screen(spans: [Span], tested_share: F64) -> (List<Span>, List<Span>) {
  if spans.size < min_spans { return (copy spans, []) }
  usual = median(spans.map(span => F64(span.gain())))
  scatter = median(spans.map(span => (F64(span.gain()) - usual).abs()))
  (
    spans.filter(span => not is_wild(span, usual, scatter, tested_share)),
    spans.filter(span => is_wild(span, usual, scatter, tested_share)),
  )
}

// Allows about six standard deviations of noise, a drift of 1%, and all that the fault could add to
// this span or to the usual one.
fn is_wild(span: Span, usual: F64, scatter: F64, tested_share: F64) -> Bool {
  noise = 9 * max(scatter, 1.0) + 0.01 * F64(span.sold)
  from_fault = size_factor * tested_share * F64(span.sold_by_suspect)
  not (min(usual, 0.0) - noise <= F64(span.gain()) <= max(usual, 0.0) + from_fault + noise)
}

fn median(values: [F64]) -> F64 {
  (sorted.quantiles(values, [0.5]) else panic("there are values, and all are finite"))[0]
}

data Candidate { at: Int, fit: Fit }

fn search(spans: [Span], tested_share: F64, policy: Policy) -> Finding {
  if spans.size < min_spans { return :weak(:too_few_dips) }

  var gains = List<Candidate>()
  for at, found in fitting.fit_each_start(spans) {
    if found is some(fit) and fit.share > 0 { gains.push(Candidate { at, fit }) }
  }

  // A tie goes to the earlier day, which favors the buyers.
  best = gains.min_by(each => each.fit.misfit) else return :weak(:no_clear_gain)
  if weakness(best.fit, spans.size - best.at, tested_share, policy) is some(reason) {
    return :weak(reason)
  }

  plausible = gains.filter(each => each.fit.misfit <= best.fit.misfit + plausible_misfit)
  (first, last) = (plausible[0].at, plausible[plausible.size - 1].at)
  was_seen_sound = spans[..first].any(span => span.sold_by_suspect > 0)
  :clear(Onset {
    day: start_of(spans, best.at),
    earliest: if was_seen_sound { start_of(spans, first) } else { none },
    latest: spans[last].last,
    share: best.fit.share,
    strength: best.fit.strength,
  })
}

// An error that first shows in this span may have begun in days just before it that were set aside.
fn start_of(spans: [Span], at: Int) -> Date {
  if at == 0 { return spans[0].first }
  spans[at - 1].last.plus_days(1) else panic("a later span follows that one")
}

fn weakness(fit: Fit, spans_since: Int, tested_share: F64, policy: Policy) -> Weakness? {
  if not (fit.strength >= policy.min_strength) { return :no_clear_gain }

  // A gain of another size has some other cause, and its date says nothing about this fault.
  if not (tested_share / size_factor <= fit.share <= tested_share * size_factor) {
    return :wrong_size
  }

  if spans_since < min_spans_since_onset { :too_brief } else { none }
}
