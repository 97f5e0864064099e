// Whole assessments of tanks whose dips all read a little low, as they do from a wrong chart.
import ./exact { fortnight }
import ./quarter { Quarter }
import ./refunds { assess }
import ./roadhouse { Roadhouse, noisy }
import ./samples { day }

test "dips that read low neither make up an old error nor hide a real one" {
  (percent_read, began, overcharge) = each((97, 89, 180), (97, 32, 3600), (100, 2, 5400))
  books = Quarter { began, percent_read, days_between_loads: 7 }.books()
  assessment = assess(books, fortnight, "1")
  expect assessment.evidence.finding is :clear(found) and found.day == day(began)
  expect assessment.statement.overcharge.units == overcharge * 100
}

test "with rough dips that read 3% low, an error in the last month is dated to within a week" {
  site = Roadhouse { ..noisy, days: 90, onset: 60, reads_high: -0.03, load: 7000 }.shaped(:one_pump)
  for seed in 0..100 {
    finding = assess(site.books(u64(seed)), fortnight, "1").evidence.finding
    expect finding is :clear(found) and day(53) <= found.day <= day(67)
  }
}
