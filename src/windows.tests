fn every_five_minutes(verdicts: [Verdict]) -> List<Mark> {
  List.filled_by(verdicts.size, i => Mark { minute: Minute(5 * i), verdict: verdicts[i] })
}

fn window(first: Minute, last: Minute) -> Window { Window { first, last } }

test "a window runs from its first sampled minute to its last, and an unknown minute splits it" {
  marks = every_five_minutes([:met, :met, :met, :unknown, :met, :unmet, :met, :met])
  expect find_runs(marks, :met) == [window(0, 10), window(20, 20), window(30, 35)]
  expect find_runs(marks, :unknown) == [window(15, 15)]
  expect find_runs([], :met) == []
}
