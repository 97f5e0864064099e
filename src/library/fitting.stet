// Measures how well a tank's gains are explained by an error that starts on each day.
import sorted
import time { Date }
import ./explanations { Choice, Fit }
import ./least_squares
import ./records { Volume }
import ./tanks { Span }

// A leak that stops can mimic any onset, so it has to be better than a steady one by this much.
const mending_cost = 12.0

const same_step_spans = 3  // Steps that are this close may be one.

// A day on which the error may have first shown in a sale, and the position of its span.
pub data Start { at: Int, day: Date }

// A start, and how well the tank bears it out.
pub data Candidate {
  start: Start,
  fit: Fit,       // the best explanation of the gains, if the error began then
  strength: F64,  // no more than the fit's, since the gain has to stand up to its rivals too
  misfit: F64,    // what it's ranked by among the starts, where lower is better
}

// The part of the suspect's litres that stayed in the tank.
pub fn Candidate.share(self) -> F64 { @fit.solution.share }

pub spec fn Start.is_in(self, spans: [Span]) -> Bool {
  0 <= @at < spans.size and spans[@at].suspect_by_day.has(@day)
}

pub spec fn Start.is_no_later_than(self, other: Start) -> Bool {
  @at < other.at or @at == other.at and @day <= other.day
}

pub spec fn go_span_by_span(candidates: [Candidate]) -> Bool {
  every j in 0..candidates.size {
    every i in 0..j { candidates[i].start.is_no_later_than(candidates[j].start) }
  }
}

// Returns a candidate for each day on which the suspect sold fuel, oldest first. The time grows
// with the number of those days times the number of spans.
pub fn fit_each_start(spans: [Span], tested_share: F64) -> List<Candidate> {
  require spans.count(span => not span.is_still()) > 2

  claim go_span_by_span(result) and result.all(each => each.start.is_in(spans))

  starts = starts_in(spans)
  choices = choose_for_each(spans, starts, [none])
  steady = ranked(starts, choices)
  step = best_gain(steady) else return steady

  // A bias can stand in for the error in a span with a delivery, and so widen the range of starts.
  // That's left out if the tank shows nothing amiss but the error.
  if step.fit.explanation is :error_alone { return ranked(starts, choices, :without_bias) }

  if not step.fit.has_leak() and not step.fit.has_high_dips() { return steady }

  // A tank also starts to keep more fuel when its leak is mended, so there may be two steps.
  mended = ranked(starts, choose_for_each(spans, starts, [step.start.day]))
  other_step = mended.min_by(each => each.misfit) else panic("it has the same starts")
  if other_step.misfit + mending_cost >= step.misfit { return steady }
  may_read_high =
    step.fit.explanation.bias is not :neither or spans.all(span => span.delivered == 0)
  if may_read_high and is_same_step(step, other_step, tested_share) { return steady }

  // Either could be the mending.
  ranked(starts, choose_for_each(spans, starts, [step.start.day, other_step.start.day]))
}

pub fn best_gain(candidates: [Candidate]) -> Candidate? {
  candidates.filter(each => each.share() > 0).min_by(each => each.misfit)
}

pub fn median(values: [F64]) -> F64 {
  (sorted.quantiles(values, [0.5]) else panic("there are values, and all are finite"))[0]
}

// Rounding can even out what high dips lose each day. That looks like a leak that was mended just
// as a smaller error began, and then only the inspector's figure can choose.
fn is_same_step(whole: Candidate, beside_mending: Candidate, tested_share: F64) -> Bool {
  (whole.start.at - beside_mending.start.at).abs() <= same_step_spans
    and (whole.share() - tested_share).abs() < (beside_mending.share() - tested_share).abs()
}

// Which of each start's fits are compared with the other starts'.
type Ranking = by_best_fit | without_bias

fn ranked(starts: [Start], choices: [Choice], ranking: Ranking = :by_best_fit) -> List<Candidate> {
  claim result.size == starts.size and every at, each in result { each.start == starts[at] }

  List.filled_by(starts.size, at => {
    Choice { best, unbiased, strength } = choices[at]
    misfit = match ranking {
      :by_best_fit => best.misfit
      :without_bias => unbiased.misfit
    }

    Candidate { start: starts[at], fit: best, strength, misfit }
  })
}

spec fn are_in_order(starts: [Start]) -> Bool {
  every j in 0..starts.size {
    every i in 0..j { starts[i].is_no_later_than(starts[j]) }
  }
}

fn starts_in(spans: [Span]) -> List<Start> {
  claim are_in_order(result) and result.all(start => start.is_in(spans))

  var starts = List<Start>()
  for at, span in spans {
    invariant are_in_order(starts) and starts.all(start => start.at < at and start.is_in(spans))

    starts.append(span.suspect_by_day.keys().sorted().map(day => Start { at, day }))
  }

  starts
}

// Explains the gains for each start. Any leak may be mended on one of these days, where none is a
// leak that goes on.
fn choose_for_each(spans: [Span], starts: [Start], mendings: [Date?]) -> List<Choice> {
  joined = join_still(spans)
  all_series = least_squares.all_series(joined, mendings)

  // An error that began partway through a row left a gain from only the rest of its sales.
  var choices = List<Choice>(), row = 0, sold_before: Volume = 0
  for start in starts {
    while joined[row].last < start.day {
      row += 1
      sold_before = 0
    }

    equations = all_series.map(series => series.equations_from(row, F64(sold_before)))
    choices.push(explanations.choose(equations))
    sold_before += spans[start.at].suspect_by_day.get(start.day) else panic("a start has a sale")
  }

  choices
}

// Still spans would make the records look more exact than they are. So each is joined to the span
// after it, or else is dropped if it sold nothing.
fn join_still(spans: [Span]) -> List<Span> {
  var joined = List<Span>()
  for at, span in spans {
    if at > 0 and spans[at - 1].is_still() and spans[at - 1].is_just_before(span) {
      joined[joined.size - 1].join(span)
    } else {
      joined.push(span)
    }
  }

  joined.filter(span => span.sold > 0 or not span.is_still())
}
