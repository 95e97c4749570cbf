import system { FakeDisk }
import ./results { Attempt, Outcome }

fn expected_times(past: Durations, names: [Text]) -> List<Duration> {
  past.estimate(names).map(estimate => estimate.expected_time)
}

test "a new test is expected to take the median time of the listed ones" {
  past = Durations {
    milliseconds: Map.of_pairs([("a", 9000), ("b", 10), ("c", 20), ("gone", 9999)]),
  }

  expect expected_times(past, ["a", "new", "b", "c"]) == [9s, 20ms, 10ms, 20ms]
  expect expected_times(past, ["x", "y"]) == [1s, 1s]
}

fn saved_after(before: Milliseconds?, attempts: [(Outcome, Duration)]) -> Int? {
  var durations = Durations {}, history = History("a")
  if before is some(ms) { durations.milliseconds["a"] = ms }
  for (outcome, time) in attempts { history.add(Attempt { outcome, time }) }
  durations.learn([history])
  copy durations.milliseconds.get("a")
}

test "a pass replaces the saved time, and a failure only raises it" {
  expect saved_after(500, [(:passed, 20ms)]) == 20
  expect saved_after(500, [(:hung, 1m), (:passed, 20ms)]) == 20
  expect saved_after(500, [(:crashed, 20ms)]) == 500
  expect saved_after(500, [(:failed, 900ms), (:failed, 700ms)]) == 900
  expect saved_after(none, [(:failed, 20ms)]) == 20
}

test "an unrun test keeps its time, or stays without one" {
  expect saved_after(500, []) == 500
  expect saved_after(none, []) is none
}

// With few names, runs often overlap. These also need care in JSON.
const odd_names: List<Text> = ["a", "A", "a b", "\"a\"\\", "é\u{0}\u{2028}", "milliseconds"]

type NameIndex = Int where 0 <= it < 6
type Listing = List<(NameIndex, List<(Outcome, u16)>)> where it.size <= 6
type Runs = List<Listing> where it.size <= 5

test "after any runs, the file has the times that a plain list has" (runs: Runs)
    with Fs, Disk, FileInfo, FileControl = FakeDisk.new() {
  var model: [Int?; 6] = [none; 6]
  for listing in runs {
    var histories = List<History>()
    for (at, attempts) in listing {
      var history = History(odd_names[at])
      for (outcome, ms) in attempts {
        history.add(Attempt { outcome, time: Duration.from_ms(ms) })
        model[at] = if outcome is :passed { Int(ms) } else { max(Int(ms), model[at] else 0) }
        if outcome is :passed { break }
      }

      histories.push(history)
    }

    save("times.json", histories)
    saved = load("times.json").milliseconds
    expect saved.size == model.count(ms => ms is not none)
    for at, name in odd_names { expect saved.get(name) == model[at] }
  }
}

test "a file that was damaged during the run, or that a later version wrote, is left alone"
    with Fs, Disk, FileInfo, FileControl = FakeDisk.new() {
  contents = each("", `{"milliseconds": {"old": 7`, `{"milliseconds": {"old": 7}, "more": 1}`)
  io.save("times.json", contents)
  expect save("times.json", [History("a")]) fails json.Error { .. }
  expect io.read_text("times.json") == contents
}
