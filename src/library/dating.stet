// Turns a start that the search found into dates. The search sees only the usable spans, but the
// error may have begun among days that were missed or left out.
part proofs/dating

import time { Date }
import ./fitting { Start }
import ./tanks { Span }

// An error is dated from the first day of its span, or of any span that was left out since the pump
// was last seen sound, since it may have begun there.
pub fn date_of(start: Start, usable: [Span], left_out: [Span]) -> Date {
  claim result == usable[start.at].first or left_out.any(span => span.first == result)
  claim result <= usable[start.at].first

  // Beyond its own span, it never goes back to a day on which the tank saw the pump sell soundly.
  claim result == usable[start.at].first or every span in usable {
    every day, _ in span.suspect_by_day { day >= start.day or day < result }
  }

  sound = last_seen_sound(start, usable)
  unseen = left_out.first_where(span => match sound {
    some(day) => span.first > day
    // How far an error reaches back before the usable dips is otherwise left to the policy.
    none =>
      span.first > usable[0].first or is_lost_to_missed_dips(span) or is_lost_to_a_delivery(span)
  })

  own = usable[start.at].first
  min(unseen?.first else own, own)
}

// The first day on which an error with this start could have begun, if the tank shows one.
pub fn earliest_for(start: Start, usable: [Span], left_out: [Span]) -> Date? {
  claim if result is some(earliest) {
    last_seen_sound(start, usable) is not none and earliest <= date_of(start, usable, left_out)
  }

  sound = try last_seen_sound(start, usable)
  dated = date_of(start, usable, left_out)

  // It could also have begun in an earlier gap, on a day after the pump's last sale.
  gap = usable.first_where(span => span.last > sound and span.day_count() > 1) else return dated
  min(dated, max(gap.first, sound.plus_days(1) else panic("the gap ends later")))
}

// The last day before this start on which the tank saw the pump sell fuel soundly.
pub fn last_seen_sound(start: Start, usable: [Span]) -> Date? {
  claim every span in usable {
    every day, _ in span.suspect_by_day {
      if day < start.day { result is some(sound) and day <= sound }
    }
  }

  claim if result is some(sound) {
    sound < start.day and usable.any(span => span.suspect_by_day.has(sound))
  }

  usable.flat_map(span => span.suspect_by_day.keys()).filter(day => day < start.day).max()
}

// Says whether daily dips could have saved some of the days of a span that was left out.
fn is_lost_to_missed_dips(span: Span) -> Bool { span.day_count() > max(span.doubtful_days.size, 1) }

// High dips can put a delivery far out, though there's no mistake in its span.
fn is_lost_to_a_delivery(span: Span) -> Bool { span.delivered > 0 and not span.has_other_suspect() }
