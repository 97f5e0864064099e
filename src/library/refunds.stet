// Takes the owner's records and says who gets what back, for one fault or for all of them.
part specs/refunds, proofs/refunds

import parallel
import time { Date }
import ./corrections { Correction }
import ./faults { Fault }
import ./inspections
import ./onset { Evidence }
import ./periods { Period }
import ./records { Policy, PumpTest, Records, Sale }
import ./statements { Statement }
import ./tanks { Span }

pub data Assessment {
  pump: Text,
  fault: Fault,
  evidence: Evidence,
  assumed_start: Date,   // when the error is taken to have begun, which may be before the period
  is_start_given: Bool,  // that's the fault's given date, and earlier than it would be otherwise
  period: Period,
  corrections: List<Correction>,  // in the order of the records' sales
  statement: Statement,
}

// Works out the refunds for this pump's latest fault. The records aren't changed.
pub fn assess(books: Records, policy: Policy, pump: Str) -> Assessment {
  spec history = faults.history_of(books.tests, pump)

  // Bad records are refused. Good ones are only if a date or the total is too large to hold.
  spec is_assessable = books.is_consistent()
    and books.lists(pump)
    and faults.is_acceptable(history)
    and history.any(each => faults.showed_too_much(each))
  claim is_assessable == (succeeds or fails periods.NoNextDay or fails statements.TotalTooLarge)
  claim if fails periods.NoNextDay(_) {
    history.any(each => each.date == Date { year: 9999, month: 12, day: 31 })
  }

  claim if fails statements.TotalTooLarge(_) { books.sales.size > 900_000 }

  // The fault is the pump's last run of failures among the tests that count.
  claim if succeeds { result.fault.is_latest_in(inspections.counted(history)) }

  // No sale is corrected unless it's from a later day than the last pass that counts.
  claim if succeeds {
    every each in result.corrections {
      every at, pass in history {
        if faults.was_passed_before_a_failure(history, at) { each.sale.date > pass.date }
      }
    }
  }

  // The period ends on the day of the retest, and has no end if there's been none.
  claim if succeeds { result.period.last == result.fault.retested_on }

  // Buyers are refunded for as long as the pump goes on failing, and until a test clears it.
  claim if succeeds and result.period.last is some(last) {
    history.any(each => each.date == last and not faults.showed_too_much(each))
      and history.all(each => not faults.showed_too_much(each) or each.date <= last)
  }

  // The owner refunds nothing that was sold after the pump was shown to be mended.
  claim if succeeds {
    every each in result.corrections { not faults.was_known_mended(history, each.sale.date) }
  }

  // Other pumps' sales are untouched.
  claim if succeeds {
    every each in result.corrections { each.sale.pump == pump }
  }

  // This pump's sales in the period are each corrected once.
  claim if succeeds {
    result.corrections.map(each => each.sale)
      == books.sales.filter(sale => sale.pump == pump and result.period.covers(sale.date))
  }

  // No receipt is refunded twice.
  claim if succeeds {
    records.has_each_sale_once(result.corrections.map(each => each.sale))
  }

  // Each is charged for the fuel that was delivered, by the figures of a test that this pump
  // failed. Before the day of the first failure they're that one's, whatever was measured later.
  claim if succeeds {
    faults.was_measured(result.fault.worst, books.tests, pump)
      and faults.was_measured(result.fault.as_found, books.tests, pump)
  }

  claim if succeeds {
    every each in result.corrections {
      is_early = each.sale.date < result.fault.failed_on
      error = if is_early { result.fault.as_found } else { result.fault.worst }
      corrections.is_fair(each, error) and 0 <= each.refund <= each.charged
    }
  }

  // Each buyer gets their own refunds, and they add up to the whole overcharge.
  claim if succeeds { result.statement.settles(result.corrections) }

  // Weak evidence gives the default period, which only the test that cleared the pump cuts short,
  // and only a given date lengthens.
  claim if succeeds and result.evidence.finding is :weak(_) {
    wanted = time.epoch_day(result.fault.failed_on) - policy.default_days + 1
    result.period.starts_from(wanted, result.fault)
  }

  // If another pump hid any of the days in question, no other reason is given for weak evidence.
  claim if succeeds
      and result.evidence.finding is :weak(reason)
      and books.tank_of(pump) returns tank {
    every sale in books.sales {
      if tanks.is_doubtful(sale, books, tank, pump)
          and onset.is_in_question(sale.date, books.dips, tank, result.fault) {
        reason == :other_suspect
      }
    }
  }

  // No pump is blamed unless it sold from this tank while it may have been inaccurate.
  claim if succeeds
      and result.evidence.finding is :weak(:other_suspect)
      and books.tank_of(pump) returns tank {
    books.sales.any(
      sale => sale.date <= result.fault.failed_on and tanks.is_doubtful(sale, books, tank, pump)
    )
  }

  // With clear evidence it starts on the day that was found, or on an earlier given date. Only if
  // the error may be older than the tank's records can the default period make that earlier, and
  // the policy never makes it later.
  claim if succeeds and result.evidence.finding is :clear(found) {
    by_default = time.epoch_day(result.fault.failed_on) - policy.default_days + 1
    by_tank = time.epoch_day(found.day)
    wanted = if found.earliest is none { min(by_tank, by_default) } else { by_tank }
    result.period.starts_from(wanted, result.fault)
  }

  // That day follows a dip of the pump's own tank, and is no later than the failed test.
  claim if succeeds and result.evidence.finding is :clear(found) {
    found.day <= result.fault.failed_on
      and books.dips.any(
        dip => books.draws_from(pump, dip.tank)
          and time.epoch_day(dip.date) + 1 == time.epoch_day(found.day)
      )
  }

  // It's in the range of possible days that's reported, so only a given date can start the period
  // earlier than that.
  claim if succeeds and result.evidence.finding is :clear(found) {
    found.is_in_its_range()
      and found.latest <= result.fault.failed_on
      and (result.is_start_given
        or (found.earliest else result.period.first) <= result.period.first)
  }

  // A gain that's faint, or that doesn't match the failed test, never replaces the default period.
  claim if succeeds and result.evidence.finding is :clear(found) {
    found.is_convincing(result.fault.as_found.share(), policy)
  }

  // Whatever the tank shows, nobody who bought from a pump that had failed goes without a refund.
  claim if succeeds {
    every sale in books.sales {
      if sale.pump == pump and faults.was_known_faulty(history, sale.date) {
        result.corrections.any(each => each.sale == sale)
      }
    }
  }

  books.check()
  spans = tanks.reconcile(books, pump)
  fault = faults.latest_fault(books.tests, pump)
  proof hidden_days_are_in_spans(spans, books, books.tank_of(pump), pump, fault)
  assess_fault(books, policy, pump, spans, fault)
}

// Assesses every fault of every pump. They go by the day of the failed test, and then as the pumps
// are listed.
pub fn assess_all(books: Records, policy: Policy) -> List<Assessment> {
  claim if succeeds { is_settleable(books) }
  claim if is_settleable(books) {
    succeeds or fails periods.NoNextDay or fails statements.TotalTooLarge
  }

  claim if succeeds {
    every each in result { each.is_of_a_fault_in(books) and each.is_sound(books.sales) }
  }

  // No failure is left out, and no sale is refunded under two faults.
  claim if succeeds { books.tests.all(each => is_answered(each, result)) }
  claim if succeeds { are_apart(result) }

  books.check()

  // Searching ten years of dips can take over half a second, and each pump has its own search.
  by_pump = parallel.map(books.pumps, pump => assess_each_fault(books, policy, pump.name))
  var assessments = List<Assessment>()
  for at, own in take by_pump {
    invariant every each in assessments {
      each.is_of_a_fault_in(books)
        and each.is_sound(books.sales)
        and books.pumps[..at].any(pump => pump.name == each.pump)
    }

    invariant every each in books.tests {
      if books.pumps[..at].any(pump => pump.name == each.pump) { is_answered(each, assessments) }
    }

    invariant are_apart(assessments)

    proof other_pumps_stay_apart(assessments, own, books.pumps[at].name)
    assessments.append(own)
  }

  assessments.sort_by(each => each.fault.failed_on)
  assessments
}

fn assess_each_fault(books: Records, policy: Policy, pump: Str) -> List<Assessment> {
  proved require books.is_consistent() and books.lists(pump)

  spec own = faults.history_of(books.tests, pump)
  claim faults.is_acceptable(own)
    == (succeeds or fails periods.NoNextDay or fails statements.TotalTooLarge)
  claim if succeeds {
    every each in result {
      each.pump == pump and each.is_of_a_fault_in(books) and each.is_sound(books.sales)
    }
  }

  claim if succeeds {
    books.tests.all(each => each.pump != pump or is_answered(each, result))
  }

  claim if succeeds { are_apart(result) }

  found = faults.all_faults(books.tests, pump)
  if found.is_empty() { return [] }

  // The spans don't depend on the pump's own tests, so its faults can share them.
  spans = tanks.reconcile(books, pump)
  assessments = found.map(fault => assess_fault(books, policy, pump, spans, fault))
  proof faults_in_turn_are_apart(assessments, books.sales)
  assessments
}

fn assess_fault(
  books: Records,
  policy: Policy,
  pump: Str,
  spans: [Span],
  fault: Fault,
) -> Assessment {
  proved require tanks.are_in_order(spans) and onset.keep_to_their_days(spans)

  claim if succeeds {
    result.pump == pump and result.fault == fault and result.is_sound(books.sales)
  }

  evidence = onset.weigh(spans, fault, policy)
  estimated_start = periods.estimated_start(evidence.finding, fault, policy)
  assumed_start = min(estimated_start, fault.refund_from else estimated_start)
  period = periods.period_from(assumed_start, fault)
  corrected = correct_sales(books.sales, pump, period, fault)
  Assessment {
    pump,
    fault,
    evidence,
    assumed_start,
    is_start_given: assumed_start < estimated_start,
    period,
    corrections: corrected,
    statement: statements.add_up(corrected),
  }
}

fn correct_sales(sales: [Sale], pump: Str, period: Period, fault: Fault) -> List<Correction> {
  claim result.size <= sales.size
    and result.sum(each => each.refund.units) <= result.size * 10_000_000_000_000
  claim result.map(each => each.sale)
    == sales.filter(sale => sale.pump == pump and period.covers(sale.date))
  claim every each in result {
    each.sale.pump == pump
      and period.covers(each.sale.date)
      and corrections.is_fair(each, fault.overstatement_on(each.sale.date))
      and 0 <= each.refund <= each.charged
  }

  claim if records.has_each_sale_once(sales) {
    records.has_each_sale_once(result.map(each => each.sale))
  }

  claim every sale in sales {
    if sale.pump == pump and period.covers(sale.date) { result.any(each => each.sale == sale) }
  }

  affected = sales.filter(sale => sale.pump == pump and period.covers(sale.date))
  affected.map(sale => corrections.correct(sale, fault.overstatement_on(sale.date)))
}
