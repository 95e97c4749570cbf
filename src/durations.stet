// Past running times: the file that keeps them, what they predict, and how a run updates them.
import io
import json { Json }
import ./results { History }
import ./schedule { Test }

// What every test is expected to take when none has been timed. Any time would deal them evenly.
const first_guess_ms = 1000

type Milliseconds = Int where it >= 0

pub data Durations { milliseconds: Map<Text, Milliseconds> = Map() }

pub Durations is Json { is_saved = true }

// Gives each test its expected time. A new test is taken to be like the median of the others.
pub fn Durations.estimate(self, names: [Text]) -> List<Test> {
  claim result.size == names.size
  claim every at, estimate in result { estimate.name == names[at] }

  known = names.filter_map(name => copy @milliseconds.get(name)).sorted()
  median = if known.is_empty() { first_guess_ms } else { known[known.size / 2] }
  names.map(name => Test {
    name,
    expected_time: Duration.from_ms(@milliseconds.get(name) else median),
  })
}

spec fn was_timed(name: Text, histories: [History]) -> Bool {
  any history in histories { history.name == name and history.attempts.size > 0 }
}

// Whether every test with no attempt in `histories` has the time that it had, or still has none.
spec fn keeps_untimed(after: Durations, before: Durations, histories: [History]) -> Bool {
  every name: Text {
    was_timed(name, histories) or after.milliseconds.get(name) == before.milliseconds.get(name)
  }
}

// A pass replaces the saved time. Any other attempt may have stopped early, so it can only raise
// it.
fn Durations.learn(edit self, histories: [History]) {
  claim keeps_untimed(self, old self, histories)

  // Every test that ran has a time.
  claim every history in histories { not history.has_run() or @milliseconds.has(history.name) }

  for history in histories {
    for attempt in history.attempts {
      ms = attempt.time.ms()
      is_shorter = @milliseconds.get(history.name) is some(saved) and ms < saved
      if attempt.outcome is :passed or not is_shorter { @milliseconds[history.name] = ms }
    }
  }
}

pub fn load(path: Path) -> Durations {
  contents = io.read(path) catch io.Error { reason: :missing, .. } { return Durations {} }
  json.decode_saved<Durations>(contents)
}

// Reads the file again, since another run may have saved its own times since this one began.
pub fn save(path: Path, histories: [History]) {
  // `update` takes turns with other runs, and replaces the file all at once.
  claim never uses files except [io.update]

  io.update(path, contents => {
    // A file that can't be read isn't replaced, and the new one has the other times.
    claim if succeeds and contents is some(saved) {
      json.decode_saved<Durations>(saved) returns before
        and if json.decode_saved<Durations>(result) returns after {
          keeps_untimed(after, before, histories)
        }
    }

    var durations = if contents is some(saved) {
      json.decode_saved<Durations>(saved)
    } else {
      Durations {}
    }

    durations.learn(histories)
    concat([json.pretty(json.encode(durations)), "\n"])
  })
}
