// Says when the other pumps on a tank may have been inaccurate, so that their gain or loss isn't
// taken for the suspect's.
import time { Date }
import ./faults { history_of, is_oldest_first }
import ./inspections
import ./records { PumpTest }

// The days on which a pump may have been inaccurate, from the test before a failure to the one
// after it. An end is none if there's no such test.
pub data Doubt { after: Date?, through: Date? }

pub fn Doubt.covers(self, date: Date) -> Bool {
  if @after is some(after) and date <= after { return false }
  date <= (@through else date)
}

pub fn doubts_about(tests: [PumpTest], pump: Str) -> List<Doubt> {
  claim every date: Date {
    result.any(doubt => doubt.covers(date)) == may_have_been_inaccurate(tests, pump, date)
  }

  history = inspections.tests_that_count(tests_by_date(tests, pump))
  var doubts = List<Doubt>()
  for at, each in history {
    invariant every date: Date {
      doubts.any(doubt => doubt.covers(date))
        == any done in 0..at { puts_in_doubt(history, done, date) }
    }

    if each.result is :failed and each.shown_litres != each.measured_litres {
      doubts.push(Doubt { after: history.get(at - 1)?.date, through: history.get(at + 1)?.date })
    }
  }

  doubts
}

// Another pump's tests aren't refused for being out of order, since they only cast doubt.
pub fn tests_by_date(tests: [PumpTest], pump: Str) -> List<PumpTest> {
  spec own = history_of(tests, pump)
  claim is_oldest_first(result) and is_permutation(result, own)
  claim if is_oldest_first(own) { result == own }

  tests.filter(each => each.pump == pump).sorted_by(each => each.date)
}

// Among the tests that count, the day is after the one before a failure of the pump's, and no later
// than the one after it.
pub spec fn may_have_been_inaccurate(tests: [PumpTest], pump: Str, date: Date) -> Bool {
  history = inspections.counted(tests_by_date(tests, pump))
  any at in 0..history.size { puts_in_doubt(history, at, date) }
}

pub spec fn puts_in_doubt(history: [PumpTest], at: Int, date: Date) -> Bool {
  0 <= at < history.size
    and was_inaccurate(history[at])
    and (at == 0 or history[at - 1].date < date)
    and (at == history.size - 1 or date <= history[at + 1].date)
}

// The pump failed for its measure, whichever way. Either way the tank's level was off too.
pub spec fn was_inaccurate(each: PumpTest) -> Bool {
  each.result is :failed and each.shown_litres != each.measured_litres
}
