// A lemma that keeps the day that's found inside its range.
part of dating

pub proof fn later_starts_are_dated_later(a: Start, b: Start, usable: [Span], left_out: [Span]) {
  require tanks.are_in_order(usable) and tanks.are_in_order(left_out)
  require 0 <= a.at <= b.at < usable.size and a.day <= b.day

  claim if last_seen_sound(a, usable) returns sound
      and date_of(a, usable, left_out) returns sooner
      and date_of(b, usable, left_out) returns later {
    sound is none or sooner <= later
  }
}
