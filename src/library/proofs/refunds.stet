// What a given date can change, and the lemmas behind the claims in refunds.stet.
part of refunds

// Compares a fault that has no date with the same fault once it's given one.
pub proof fn a_date_only_adds_refunds(
  books: Records,
  policy: Policy,
  pump: Str,
  spans: [Span],
  fault: Fault,
  given: Date,
) {
  require tanks.are_in_order(spans) and onset.keep_to_their_days(spans)
  require fault.refund_from is none

  spec dated = Fault { ..fault, refund_from: given }
  claim if assess_fault(books, policy, pump, spans, fault) returns before
      and assess_fault(books, policy, pump, spans, dated) returns after {
    identical(after.evidence, before.evidence)
  }

  claim if assess_fault(books, policy, pump, spans, fault) returns before
      and assess_fault(books, policy, pump, spans, dated) returns after {
    every was in before.corrections {
      after.corrections.any(now => now.sale == was.sale and now.refund == was.refund)
    }
  }

  // One that isn't earlier leaves the period as it was, and the reason for its start.
  claim if assess_fault(books, policy, pump, spans, fault) returns before
      and assess_fault(books, policy, pump, spans, dated) returns after
      and given >= before.period.first {
    after.period == before.period
      and after.assumed_start == before.assumed_start
      and not after.is_start_given
  }

  if assess_fault(books, policy, pump, spans, fault) returns before
      and assess_fault(books, policy, pump, spans, dated) returns after {
    prove identical(after.evidence, before.evidence)
    prove after.assumed_start == min(before.assumed_start, given)
    prove after.is_start_given == (given < before.assumed_start)
    prove after.period.first <= before.period.first
    prove every was in before.corrections {
      after.corrections.any(now => now.sale == was.sale and now.refund == was.refund)
    } by {
      prove books.sales.has(was.sale) and after.corrects(was.sale)
      now = after.corrections.first_where(each => each.sale == was.sale) else never
      corrections.one_refund_is_fair(was, now, fault.overstatement_on(was.sale.date))
    }
  }
}

// Says of the records' sales what `weigh` says of the spans that were made from them.
proof fn hidden_days_are_in_spans(
  spans: [Span],
  books: Records,
  tank: Str,
  pump: Str,
  fault: Fault,
) {
  require every span in spans {
    span.lies_between(books.dips, tank) and span.marks_doubts(books.sales, books, tank, pump)
  }

  require every date: Date {
    if tanks.is_between_dips(date, books.dips, tank) { spans.any(span => span.covers(date)) }
  }

  claim every sale in books.sales {
    if tanks.is_doubtful(sale, books, tank, pump)
        and onset.is_in_question(sale.date, books.dips, tank, fault) {
      spans.any(span => onset.could_show_fault(span, fault) and not span.doubtful_days.is_empty())
    }
  }

  claim every span in spans {
    if not span.doubtful_days.is_empty() {
      books.sales.any(sale => sale.date <= span.last and tanks.is_doubtful(sale, books, tank, pump))
    }
  }
}

// This and the next show that no sale is corrected under two faults.
proof fn faults_in_turn_are_apart(assessments: [Assessment], sales: [Sale]) {
  require every each in assessments { each.is_sound(sales) }
  require every j in 0..assessments.size {
    every i in 0..j { assessments[i].fault.ends_before(assessments[j].fault) }
  }

  decreases assessments.size

  claim are_apart(assessments)

  last = assessments.last() else return
  earlier = assessments[..assessments.size - 1]
  faults_in_turn_are_apart(earlier, sales)
  prove every sale: Sale {
    if last.corrects(sale) { earlier.count(each => each.corrects(sale)) == 0 }
  }
}

proof fn other_pumps_stay_apart(others: [Assessment], own: [Assessment], pump: Str) {
  require are_apart(others) and others.all(each => each.pump != pump)
  require are_apart(own) and own.all(each => each.pump == pump)

  claim are_apart(others + own)
}
