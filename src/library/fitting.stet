// Measures how well a tank's gains are explained by an error that starts on each day.
//
// explanations.stet chooses an explanation for each start. What's decided here is decided for the
// tank as a whole: how its starts are ranked, whether a leak was mended, and whether its dips have
// to be put right.
import time { Date }
import ./explanations { Choice, Fit }
import ./least_squares
import ./low_dips
import ./records { Volume }
import ./tanks { Span }

// A leak that stops can mimic any onset, so it has to be better than a steady one by this much.
const mending_cost = 12.0

const same_step_spans = 3  // Steps that are this close may be one.

// A day on which the error may have first shown in a sale, and the position of its span.
pub data Start { at: Int, day: Date }

// A start, and how well the tank bears it out.
pub data Candidate {
  start: Start,
  fit: Fit,       // the best explanation of the gains, if the error began then
  strength: F64,  // no more than the fit's, since the gain has to stand up to its rivals too
  misfit: F64,    // what it's ranked by among the starts, where lower is better
}

// The part of the suspect's litres that stayed in the tank.
pub fn Candidate.share(self) -> F64 { @fit.solution.share }

pub spec fn Start.is_in(self, spans: [Span]) -> Bool {
  0 <= @at < spans.size and spans[@at].suspect_by_day.has(@day)
}

pub spec fn Start.is_no_later_than(self, other: Start) -> Bool {
  @at < other.at or @at == other.at and @day <= other.day
}

pub spec fn go_span_by_span(candidates: [Candidate]) -> Bool {
  every j in 0..candidates.size {
    every i in 0..j { candidates[i].start.is_no_later_than(candidates[j].start) }
  }
}

// Returns a candidate for each day on which the suspect sold fuel, oldest first. The time grows
// with the number of those days times the number of spans.
pub fn fit_each_start(usable: [Span], set_aside: [Span], tested_share: F64) -> List<Candidate> {
  require usable.count(span => not span.is_still()) > 2

  claim go_span_by_span(result) and result.all(each => each.start.is_in(usable))

  starts = starts_in(usable)
  as_read = candidates_for(usable, starts, tested_share)
  if best_gain(as_read) is some(step)
      and low_dips.usual_shortfall(usable, set_aside, step.fit, step.start.day) is some(shortfall) {
    put_right = candidates_for(low_dips.put_right(usable, shortfall), starts, tested_share)
    List.filled_by(starts.size, at => allow_for_low_dips(as_read[at], put_right[at]))
  } else {
    as_read
  }
}

// A gain is only as strong as it is once the dips are put right. But the deliveries may really have
// been short, so the dips as they were read can still fit better.
fn allow_for_low_dips(as_read: Candidate, put_right: Candidate) -> Candidate {
  better = if put_right.misfit <= as_read.misfit { put_right } else { as_read }
  Candidate { ..better, strength: min(better.strength, put_right.strength) }
}

// A first look takes any leak to be steady. Its best step in the gains then says which of three
// kinds of tank this is.
fn candidates_for(spans: [Span], starts: [Start], tested_share: F64) -> List<Candidate> {
  claim result.size == starts.size and every at, each in result { each.start == starts[at] }

  choices = choose_for_each(spans, starts, [none])
  steady = ranked(starts, choices)
  best = best_gain(steady)
  if best is some(step) and step.fit.explanation is :error_alone {
    // Nothing else is amiss. A bias could only stand in for the error in a span with a delivery,
    // and so widen the range of starts.
    ranked(starts, choices, :without_bias)
  } else if best is some(step) and second_step(spans, starts, step, tested_share) is some(other) {
    // A leak was mended, and either step could be the mending.
    ranked(starts, choose_for_each(spans, starts, [step.start.day, other.start.day]))
  } else {
    // Whatever else is amiss goes on throughout.
    steady
  }
}

fn best_gain(candidates: [Candidate]) -> Candidate? {
  candidates.filter(each => each.share() > 0).min_by(each => each.misfit)
}

// A tank that was losing fuel also starts to keep more when its leak is mended. This takes the step
// for that mending, and returns the error's start if two steps fit clearly better.
fn second_step(spans: [Span], starts: [Start], step: Candidate, tested_share: F64) -> Candidate? {
  if not step.fit.has_leak() and not step.fit.has_high_dips() { return none }

  mended = ranked(starts, choose_for_each(spans, starts, [step.start.day]))
  other = mended.min_by(each => each.misfit) else panic("the step is one of the starts")
  is_no_better = other.misfit + mending_cost >= step.misfit
  if is_no_better or is_same_step(spans, step, other, tested_share) { none } else { other }
}

// Rounding can even out what high dips lose each day. That looks like a leak that was mended just
// as a smaller error began, and then only the inspector's figure can choose.
fn is_same_step(
  spans: [Span],
  whole: Candidate,
  beside_mending: Candidate,
  tested_share: F64,
) -> Bool {
  may_read_high =
    whole.fit.explanation.bias is not :neither or spans.all(span => span.delivered == 0)
  may_read_high
    and (whole.start.at - beside_mending.start.at).abs() <= same_step_spans
    and (whole.share() - tested_share).abs() < (beside_mending.share() - tested_share).abs()
}

// Which of each start's fits are compared with the other starts'.
type Ranking = by_best_fit | without_bias

fn ranked(starts: [Start], choices: [Choice], ranking: Ranking = :by_best_fit) -> List<Candidate> {
  claim result.size == starts.size and every at, each in result { each.start == starts[at] }

  List.filled_by(starts.size, at => {
    Choice { best, unbiased, strength } = choices[at]
    misfit = match ranking {
      :by_best_fit => best.misfit
      :without_bias => unbiased.misfit
    }

    Candidate { start: starts[at], fit: best, strength, misfit }
  })
}

spec fn are_in_order(starts: [Start]) -> Bool {
  every j in 0..starts.size {
    every i in 0..j { starts[i].is_no_later_than(starts[j]) }
  }
}

fn starts_in(spans: [Span]) -> List<Start> {
  claim are_in_order(result) and result.all(start => start.is_in(spans))

  var starts = List<Start>()
  for at, span in spans {
    invariant are_in_order(starts) and starts.all(start => start.at < at and start.is_in(spans))

    starts.append(span.suspect_by_day.keys().sorted().map(day => Start { at, day }))
  }

  starts
}

// Explains the gains for each start. Any leak may be mended on one of these days, where none is a
// leak that goes on.
fn choose_for_each(spans: [Span], starts: [Start], mendings: [Date?]) -> List<Choice> {
  joined = join_still(spans)
  all_series = least_squares.all_series(joined, mendings)

  // An error that began partway through a row left a gain from only the rest of its sales.
  var choices = List<Choice>(), row = 0, sold_before: Volume = 0
  for start in starts {
    while joined[row].last < start.day {
      row += 1
      sold_before = 0
    }

    equations = all_series.map(series => series.equations_from(row, F64(sold_before)))
    choices.push(explanations.choose(equations))
    sold_before += spans[start.at].suspect_by_day.get(start.day) else panic("a start has a sale")
  }

  choices
}

// Still spans would make the records look more exact than they are. So each is joined to the span
// after it, or else is dropped if it sold nothing.
fn join_still(spans: [Span]) -> List<Span> {
  var joined = List<Span>()
  for at, span in spans {
    if at > 0 and spans[at - 1].is_still() and spans[at - 1].is_just_before(span) {
      joined[joined.size - 1].join(span)
    } else {
      joined.push(span)
    }
  }

  joined.filter(span => span.sold > 0 or not span.is_still())
}
