// The terms that claims about assessments are written in. They never run.
part of refunds

pub spec fn Assessment.corrects(self, sale: Sale) -> Bool {
  sale.pump == @pump and @period.first <= sale.date <= (@period.last else sale.date)
}

// The period runs from after the pump was cleared through its retest, and reaches back to any given
// date if that allows. Just the pump's sales in it are corrected, each at the fault's ratio for its
// day.
pub spec fn Assessment.is_sound(self, sales: [Sale]) -> Bool {
  (if @fault.cleared_on is some(cleared) { cleared < @period.first } else { true })
    and (if @fault.refund_from is some(given) {
      time.epoch_day(@period.first) <= max(time.epoch_day(given), periods.earliest_start(@fault))
    } else {
      true
    })
    and @period.last == @fault.retested_on
    and @corrections.map(each => each.sale) == sales.filter(sale => @corrects(sale))
    and (every each in @corrections {
      corrections.is_fair(each, @fault.overstatement_on(each.sale.date))
    })
    and @statement.settles(@corrections)
}

pub spec fn Assessment.is_of_a_fault_in(self, books: Records) -> Bool {
  @fault.is_one_in(inspections.counted(faults.history_of(books.tests, @pump)))
}

// If the pump overstated in this test, one of these faults of its own lasts through that day.
pub spec fn is_answered(tested: PumpTest, assessments: [Assessment]) -> Bool {
  not faults.showed_too_much(tested)
    or assessments.any(each => each.pump == tested.pump and each.fault.lasts_through(tested.date))
}

// No two of these could correct the same sale.
pub spec fn are_apart(assessments: [Assessment]) -> Bool {
  every sale: Sale { assessments.count(each => each.corrects(sale)) <= 1 }
}

pub spec fn is_settleable(books: Records) -> Bool {
  books.is_consistent()
    and books.pumps.all(pump => faults.is_acceptable(faults.history_of(books.tests, pump.name)))
}
