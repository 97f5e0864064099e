import ./records { Volume }
import ./helpers/samples { day }

// On each day, the suspect sells 1,000 litres and another pump 500, and the tank has this gain.
fn spans_with(gains: [Int]) -> List<Span> {
  List.filled_by(gains.size, at => Span {
    first: day(at),
    last: day(at),
    level_change: Volume(gains[at] - 1500),
    sold: 1500,
    suspect_by_day: Map.of_pairs([(day(at), Volume(1000))]),
  })
}

// The likeliest start, and its fit.
fn best_fit(spans: [Span]) -> (Int, Candidate) {
  best = fit_each_start(spans, [], 0.03).min_by(fit => fit.misfit) else panic("there are spans")
  (best.start.at, best)
}

test "a step in the gains is found and sized, whatever the tank's drift" {
  drift = each(0, -6, 3)
  (start, fit) = best_fit(spans_with(List.filled(10, drift) + List.filled(10, drift + 30)))
  expect start == 10 and (fit.share() - 0.03).abs() < 0.0005 and fit.strength > 20
}

test "a gain from the first day is too large to be drift" {
  (start, fit) = best_fit(spans_with(List.filled(20, 30)))
  expect start == 0 and (fit.share() - 0.03).abs() < 0.0005

  // The drift could be 0.3% of 1,500 litres, and 30 litres is 6.67 times that.
  expect (fit.strength - 6.67).abs() < 0.05
}

test "a tank that balances has no strength at any start" {
  expect fit_each_start(spans_with(List.filled(20, 0)), [], 0.03).map(fit => fit.strength)
    == List.filled(20, 0.0)
}

test "a small step shows through misread dips, since they cancel out" {
  // Every other dip is 50 litres too high.
  gains =
    List.filled_by(60, at => (if at % 2 == 0 { 50 } else { -50 }) + (if at < 30 { 0 } else { 20 }))
  (start, fit) = best_fit(spans_with(gains))
  expect (start - 30).abs() <= 1 and fit.strength > 5
}

test "an error can't start on a day when the suspect sold nothing" {
  var spans = spans_with([0, 0, 0])
  spans[1].suspect_by_day = Map()
  expect fit_each_start(spans, [], 0.03).map(fit => fit.start.day) == [day(0), day(2)]
}
