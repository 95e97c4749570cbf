// Past running times: the file that keeps them, what they predict, and how a run updates them.
import io
import json { Json }
import ./results { History }
import ./schedule { Test }

// What every test is expected to take when none has been timed. Any time would deal them evenly.
const first_guess_ms = 1000

type Milliseconds = Int where it >= 0

pub data Durations { milliseconds: Map<Text, Milliseconds> = Map() }

pub Durations is Json { is_saved = true }

// Gives each test its expected time. A new test is taken to be like the median of the others.
pub fn Durations.estimate(self, names: [Text]) -> List<Test> {
  known = names.filter_map(name => copy @milliseconds.get(name)).sorted()
  median = if known.is_empty() { first_guess_ms } else { known[known.size / 2] }
  names.map(name => Test {
    name,
    expected_time: Duration.from_ms(@milliseconds.get(name) else median),
  })
}

// A pass replaces the saved time. Any other attempt may have stopped early, so it can only raise
// it.
fn Durations.learn(edit self, histories: [History]) {
  for history in histories {
    for attempt in history.attempts {
      ms = attempt.time.ms()
      is_shorter = @milliseconds.get(history.name) is some(saved) and ms < saved
      if attempt.outcome is :passed or not is_shorter { @milliseconds[history.name] = ms }
    }
  }
}

pub fn load(path: Path) -> Durations {
  contents = io.read(path) catch io.Error { reason: :missing, .. } { return Durations {} }
  json.decode_saved<Durations>(contents)
}

// Reads the file again, since another run may have saved its own times since this one began.
pub fn save(path: Path, histories: [History]) {
  io.update(path, contents => {
    var durations = if contents is some(saved) {
      json.decode_saved<Durations>(saved)
    } else {
      Durations {}
    }

    durations.learn(histories)
    concat([json.pretty(json.encode(durations)), "\n"])
  })
}
