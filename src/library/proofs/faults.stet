// Lemmas that say of all of a pump's tests what `is_last_run` says of those that count.
part of faults

proof fn run_holds_known_days(own: [PumpTest], first: Int, last: Int) {
  spec history = inspections.counted(own)

  require is_oldest_first(own) and is_last_run(history, first, last)

  claim every each in own {
    if showed_too_much(each) { each.date <= history[last].date }
  }

  claim every date: Date {
    if was_known_faulty(own, date) {
      history[last].date <= date
        and (first == 0 or history[first - 1].date < date)
        and (last + 1 == history.size or date <= history[last + 1].date)
    }
  }
}

proof fn run_is_between_sound_days(own: [PumpTest], first: Int, last: Int) {
  spec history = inspections.counted(own)

  require is_oldest_first(history) and is_last_run(history, first, last)

  claim every at, pass in own {
    if was_passed_before_a_failure(own, at) { first > 0 and pass.date <= history[first - 1].date }
  }

  claim every date: Date {
    if was_known_mended(own, date) { last + 1 < history.size and history[last + 1].date < date }
  }

  prove every at in 0..own.size {
    if inspections.counts(own, at) { history.has(own[at]) }
  }

  prove own.has(history[last])
  prove every at in 0..own.size { history.any(each => each.date == own[at].date) } by {
    inspections.each_day_has_one(own, at)
  }
}
