import ./results { Attempt, Outcome }

fn expected_times(past: Durations, names: [Text]) -> List<Duration> {
  past.estimate(names).map(estimate => estimate.expected_time)
}

test "a new test is expected to take the median time of the listed ones" {
  past = Durations {
    milliseconds: Map.of_pairs([("a", 9000), ("b", 10), ("c", 20), ("gone", 9999)]),
  }

  expect expected_times(past, ["a", "new", "b", "c"]) == [9s, 20ms, 10ms, 20ms]
  expect expected_times(past, ["x", "y"]) == [1s, 1s]
}

fn saved_after(before: Milliseconds?, attempts: [(Outcome, Duration)]) -> Int? {
  var durations = Durations {}, history = History("a")
  if before is some(ms) { durations.milliseconds["a"] = ms }
  for (outcome, time) in attempts { history.add(Attempt { outcome, time }) }
  durations.learn([history])
  copy durations.milliseconds.get("a")
}

test "a pass replaces the saved time, and a failure only raises it" {
  expect saved_after(500, [(:passed, 20ms)]) == 20
  expect saved_after(500, [(:hung, 1m), (:passed, 20ms)]) == 20
  expect saved_after(500, [(:crashed, 20ms)]) == 500
  expect saved_after(500, [(:failed, 900ms), (:failed, 700ms)]) == 900
  expect saved_after(none, [(:failed, 20ms)]) == 20
}

test "an unrun test keeps its time, or stays without one" {
  expect saved_after(500, []) == 500
  expect saved_after(none, []) is none
}
