// Judges the evidence for the day when sales and tank levels began to part.
//
// It picks the spans that bear on a fault. screening.stet sets the wild ones aside, fitting.stet
// tries each start on the rest, and dating.stet turns the likeliest into dates.
part proofs/onset

import time { Date }
import ./dating
import ./faults { Fault }
import ./fitting { Candidate }
import ./records { Dip, Policy }
import ./screening
import ./tanks { Span, are_chosen_from }
import ./thresholds { min_spans, min_spans_since_onset, size_factor }

// The days before the last passed test show how the tank behaves when the pump is sound. Older ones
// would add little, and might reflect a leak or a pump that's long gone.
const baseline_days = 90

// Starts whose misfit is this close to the best make up roughly a 95% range.
const plausible_misfit = 6.0

// Misfits that are this close differ only by rounding, or by which exact answer they give.
const tied_misfit = 0.003

// Errors that differ by no more than this part of the inspector's figure are the same size.
const same_size = 0.01

pub data Onset {
  day: Date,        // the likeliest, or the first of the missed or unused dips that it's among
  earliest: Date?,  // none if the error may be older than the tank's records
  latest: Date,
  share: F64,  // the part of the pump's litres that has stayed in the tank since
  strength: F64,
}

pub type Weakness = too_few_dips | other_suspect | no_clear_gain | wrong_size | too_brief
pub type Finding = clear(Onset) | weak(Weakness)

pub data Evidence {
  finding: Finding,
  set_aside: List<Span>,  // too far out to be the pump's doing, so worth checking for a mistake
}

// Takes the spans of the faulty pump's tank, oldest first.
pub fn weigh(spans: [Span], fault: Fault, policy: Policy) -> Evidence {
  proved require tanks.are_in_order(spans) and keep_to_their_days(spans)

  // If another pump hid any of the days in question, no other reason is given for weak evidence.
  claim if result.finding is :weak(reason) and reason != :other_suspect {
    every span in spans {
      if could_show_fault(span, fault) { span.doubtful_days.is_empty() }
    }
  }

  claim if result.finding is :weak(:other_suspect) {
    spans.any(span => span.last <= fault.failed_on and not span.doubtful_days.is_empty())
  }

  claim if result.finding is :clear(found) {
    spans.any(span => span.first == found.day and is_searched(span, fault))
      and spans.any(span => span.first <= found.day and span.sold > 0)
  }

  claim if result.finding is :clear(found) {
    spans.size >= 7 and found.is_convincing(fault.as_found.share(), policy)
  }

  claim if result.finding is :clear(found) {
    found.is_in_its_range() and found.latest <= fault.failed_on
  }

  tested_share = fault.as_found.share()
  in_reach = spans_in_reach(spans, fault)
  relevant = in_reach.filter(span => not has_earlier_fault(span, fault))
  proof filter_chooses(in_reach, span => not has_earlier_fault(span, fault))

  // A tank can't say which of two faulty pumps its gain came from.
  attributable = relevant.filter(span => not span.has_other_suspect())
  proof filter_chooses(relevant, span => not span.has_other_suspect())
  if count_moving(attributable) < min_spans <= count_moving(relevant) {
    return Evidence { finding: :weak(:other_suspect), set_aside: [] }
  }

  (usable, set_aside) = screening.screen(attributable, fault)
  used = Set.of(usable.map(span => span.first))
  left_out = in_reach.filter(span => not used.has(span.first))
  proof filter_chooses(in_reach, span => not used.has(span.first))
  prove are_chosen_from(usable, in_reach)
  finding = search(usable, set_aside, left_out, tested_share, policy)
  prove if finding is :clear(found) {
    in_reach.any(span => span.first == found.day) and found.latest <= fault.failed_on
  }

  // What the remaining days fail to show says nothing about the ones that another pump hid.
  if finding is :weak(_) and relevant.any(span => hides_fault(span, fault)) {
    return Evidence { finding: :weak(:other_suspect), set_aside }
  }

  Evidence { finding, set_aside }
}

// A doubtful sale on this day would hide days in question. The dip before it isn't from before the
// end of an earlier fault, and the next is after the pump was cleared and by the day that it
// failed.
pub spec fn is_in_question(date: Date, dips: [Dip], tank: Str, fault: Fault) -> Bool {
  dips.any(
    dip => dip.tank == tank and (fault.earlier_fault_ended_on else dip.date) <= dip.date < date
  )
    and dips.any(dip => dip.tank == tank and date <= dip.date <= fault.failed_on)
    and (if fault.cleared_on is some(cleared) {
      not dips.any(dip => dip.tank == tank and date <= dip.date <= cleared)
    } else {
      true
    })
}

// The span has sales, ends between the test that cleared the pump and the one that it failed, and
// holds none of its earlier fault.
pub spec fn could_show_fault(span: Span, fault: Fault) -> Bool {
  span.sold > 0
    and span.first <= span.last <= fault.failed_on
    and (if fault.cleared_on is some(cleared) { span.last > cleared } else { true })
    and (if fault.earlier_fault_ended_on is some(ended) { span.first > ended } else { true })
}

// The span ends by the failed test, after any earlier fault, and no further back than the 90 days
// that end with the test that cleared the pump.
pub spec fn is_searched(span: Span, fault: Fault) -> Bool {
  span.last <= fault.failed_on
    and (if fault.earlier_fault_ended_on is some(ended) { span.last > ended } else { true })
    and (if fault.cleared_on is some(cleared) {
      time.epoch_day(span.last) > time.epoch_day(cleared) - 90
    } else {
      true
    })
}

// The gain is as strong as the policy asks, and from half to twice what the failed test predicts.
pub spec fn Onset.is_convincing(self, tested_share: F64, policy: Policy) -> Bool {
  @strength >= policy.min_strength and tested_share / 2 <= @share <= tested_share * 2
}

pub spec fn Onset.is_in_its_range(self) -> Bool { (@earliest else @day) <= @day <= @latest }

pub spec fn keep_to_their_days(spans: [Span]) -> Bool {
  every span in spans {
    every day, _ in span.suspect_by_day { span.covers(day) }
  }
}

fn spans_in_reach(spans: [Span], fault: Fault) -> List<Span> {
  proved require tanks.are_in_order(spans)

  claim are_chosen_from(result, spans) and result.size <= spans.size
  claim every span in result {
    is_searched(span, fault) and spans.any(other => other.first <= span.first and other.sold > 0)
  }

  claim every span in spans {
    if span.sold > 0 and is_searched(span, fault) { result.any(kept => identical(kept, span)) }
  }

  // The dips may go back further than the sales that were supplied.
  with_sales = spans[(spans.find_where(span => span.sold > 0) else spans.size)..]
  proof filter_chooses(with_sales, span => ends_in_reach(span, fault))
  with_sales.filter(span => ends_in_reach(span, fault))
}

fn ends_in_reach(span: Span, fault: Fault) -> Bool {
  claim result == is_searched(span, fault)

  if fault.earlier_fault_ended_on is some(ended) and span.last <= ended { return false }
  if fault.cleared_on is some(cleared) and time.days_between(span.last, cleared) >= baseline_days {
    return false
  }

  span.last <= fault.failed_on
}

fn has_earlier_fault(span: Span, fault: Fault) -> Bool {
  fault.earlier_fault_ended_on is some(ended) and span.first <= ended
}

fn hides_fault(span: Span, fault: Fault) -> Bool {
  if fault.cleared_on is some(cleared) and span.last <= cleared { return false }
  span.has_other_suspect()
}

// Only these spans count toward the thresholds. One misread dip is no surer for being repeated.
fn count_moving(spans: [Span]) -> Int { spans.count(span => not span.is_still()) }

fn search(
  usable: [Span],
  set_aside: [Span],
  left_out: [Span],
  tested_share: F64,
  policy: Policy,
) -> Finding {
  proved require tanks.are_in_order(usable)
    and tanks.are_in_order(left_out)
    and keep_to_their_days(usable)

  claim if result is :clear(found) {
    found.is_in_its_range() and usable.any(span => span.last == found.latest)
  }

  claim if result is :clear(found) {
    usable.any(span => span.first == found.day) or left_out.any(span => span.first == found.day)
  }

  claim if result is :clear(found) {
    usable.size >= 7 and found.is_convincing(tested_share, policy)
  }

  claim result is not :weak(:other_suspect)

  if count_moving(usable) < min_spans { return :weak(:too_few_dips) }

  gains = fitting.fit_each_start(usable, set_aside, tested_share).filter(each => each.share() > 0)
  best = likeliest(gains, tested_share) else return :weak(:no_clear_gain)
  if weakness(best, count_moving(usable[best.start.at..]), tested_share, policy) is some(reason) {
    return :weak(reason)
  }

  plausible = gains.filter(each => each.misfit <= best.misfit + plausible_misfit)
  (first, last) = (plausible[0].start, plausible[plausible.size - 1].start)

  // The best start is one of the plausible ones, which are in order, so its day is in their range.
  prove fitting.go_span_by_span(gains) and fitting.go_span_by_span(plausible)
  prove plausible[0].misfit <= best.misfit + plausible_misfit
  prove best.misfit <= best.misfit + plausible_misfit
  prove first.is_in(usable) and best.start.is_in(usable)
  proof dating.later_starts_are_dated_later(first, best.start, usable, left_out)
  :clear(Onset {
    day: dating.date_of(best.start, usable, left_out),
    earliest: dating.earliest_for(first, usable, left_out),
    latest: usable[last.at].last,
    share: best.share(),
    strength: best.strength,
  })
}

fn likeliest(candidates: [Candidate], tested_share: F64) -> Candidate? {
  claim if result is some(chosen) { candidates.any(each => identical(each, chosen)) }

  // A tie goes to the earlier span, which favors the buyers.
  best = try candidates.min_by(each => each.misfit)

  // A long small error can fit as well as a short large one, as in the last span with sales, or
  // with a leak and a change of trade. Then only the inspector's figure can choose.
  tied = candidates.filter(each => each.misfit <= best.misfit + tied_misfit)
  nearest = try tied.min_by(each => (each.share() - tested_share).abs())
  if (nearest.share() - best.share()).abs() > same_size * tested_share { nearest } else { best }
}

fn weakness(best: Candidate, spans_since: Int, tested_share: F64, policy: Policy) -> Weakness? {
  if not (best.strength >= policy.min_strength) { return :no_clear_gain }

  // A gain of another size has some other cause, and its date says nothing about this fault.
  if not (tested_share / size_factor <= best.share() <= tested_share * size_factor) {
    return :wrong_size
  }

  if spans_since < min_spans_since_onset { :too_brief } else { none }
}
