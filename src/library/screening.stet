// Sets wild spans aside before the search. One lost docket or mistyped dip can be worth more litres
// than the whole fault, and would drown it.
import sorted
import ./faults { Fault }
import ./records { Volume }
import ./tanks { Span }
import ./thresholds { min_spans, size_factor }

// Noise may put a span out by this many times the usual span's distance from the middle. That's
// about six standard deviations.
const wild_scatters = 9.0
const least_scatter = 1.0  // in litres, however neatly the figures agree

const wild_drift = 0.01  // A span may also be out by this share of its sales.

const soundest_spans = 7  // These show what the tank gained while the pump was sound.
const latest_spans = 3    // These show what it was leaking by the failed test.

// Splits the spans into the usable ones and the wild ones.
pub fn screen(spans: [Span], fault: Fault) -> (List<Span>, List<Span>) {
  claim result.0.size <= spans.size
  claim if tanks.are_in_order(spans) { tanks.are_chosen_from(result.0, spans) }

  moving = spans.filter(span => not span.is_still())
  if moving.size < min_spans { return (copy spans, []) }
  band = ordinary_gains(moving, fault)

  // A leak can take a span below the band. It's measured only from spans inside the band, since a
  // lost docket or a mistyped dip among the last few would spoil the measure.
  leak = latest_leak(moving.filter(span => band.holds(span)), band.tested_share)
  (
    spans.filter(span => not is_wild(span, band, leak)),
    spans.filter(span => is_wild(span, band, leak)),
  )
}

// The gains that a span can have from the tank's usual behavior, its noise and the fault.
data Band { low: F64, high: F64, noise: F64, tested_share: F64 }

fn Band.slack(self, span: Span) -> F64 { @noise + wild_drift * F64(span.sold) }

fn Band.least_gain(self, span: Span) -> F64 { @low - @slack(span) }

fn Band.most_gain(self, span: Span) -> F64 {
  @high + @slack(span) + most_from_fault(span, @tested_share)
}

fn Band.holds(self, span: Span) -> Bool {
  @least_gain(span) <= F64(span.gain()) <= @most_gain(span)
}

// The span is outside the band, and it isn't just short by a leak of this many litres a day.
fn is_wild(span: Span, band: Band, leak: F64) -> Bool {
  least_with_leak = -leak * F64(span.day_count()) - band.slack(span)
  not (min(band.least_gain(span), least_with_leak) <= F64(span.gain()) <= band.most_gain(span))
}

fn ordinary_gains(spans: [Span], fault: Fault) -> Band {
  tested_share = fault.as_found.share()
  gains = spans.map(span => F64(span.gain()))
  usual = median(gains)
  scatter = median(gains.map(gain => (gain - usual).abs()))

  // When most sales are alike, so is their dips' rounding, and the scatter doesn't show it.
  noise = max(wild_scatters * max(scatter, least_scatter), most_rounding(spans))

  // In the usual span, the fault may be hiding a leak. It would still show in the last spans before
  // the pump was cleared, or else in the first of all.
  cleared = spans.count(span => fault.cleared_on is some(date) and span.last <= date)
  soundest = gains.first_items(max(cleared, soundest_spans)).last_items(soundest_spans)
  hidden = median(spans.map(span => most_from_fault(span, tested_share)))
  when_sound = median(soundest).clamp(usual - hidden, usual)
  Band { low: min(when_sound, 0.0), high: max(usual, 0.0), noise, tested_share }
}

// However few the sound days were, a leak still shows in the last spans before the failed test, as
// less gain than the fault should leave. The least of them is taken, since noise is no leak.
fn latest_leak(spans: [Span], tested_share: F64) -> F64 {
  leaks = spans.last_items(latest_spans).map(span => {
    (tested_share * F64(span.sold_by_suspect()) - F64(span.gain())) / F64(span.day_count())
  })

  leaks.min_by(leak => leak) else panic("the middling spans are in the band")
}

// If the level only moves in steps, such as of 100 litres, a span can be out by just under one.
fn most_rounding(spans: [Span]) -> F64 {
  var step = 0
  for span in spans { step = step.gcd(span.level_change.units) }
  F64(Volume.units(step - 1))
}

// This is the largest gain that could still be judged to match the failed test.
fn most_from_fault(span: Span, tested_share: F64) -> F64 {
  size_factor * tested_share * F64(span.sold_by_suspect())
}

fn median(values: [F64]) -> F64 {
  (sorted.quantiles(values, [0.5]) else panic("there are values, and all are finite"))[0]
}
