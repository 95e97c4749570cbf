// The report that ends a run.
import json { Json }
import printf
import ./results { Attempt, History, Verdict }

data Entry { name: Text, verdict: Verdict, bystander: Bool, attempts: List<Attempt> }

pub type Report { tests: List<Entry> }

Report is Json

pub fn Report.new(histories: [History]) -> Report {
  // Each test has one entry, in the list's order, with all of its attempts.
  claim result.tests.size == histories.size
  claim every at, entry in result.tests {
    entry.name == histories[at].name
      and entry.attempts == histories[at].attempts
      and entry.verdict == histories[at].verdict()
      and entry.bystander == histories[at].is_bystander
  }

  Report {
    tests: histories.map(history => Entry {
      name: history.name,
      verdict: history.verdict(),
      bystander: history.is_bystander,
      attempts: history.attempts,
    }),
  }
}

pub fn Report.to_json(self) -> Text { "{json.encode(self)}\n" }

pub fn Report.to_text(self) -> Text {
  var text = ""
  for entry in @tests { text.add(entry.to_text()) }
  text + "\n{@summary()}\n"
}

fn Report.summary(self) -> Text {
  counts = Verdict.all.map(
    verdict => "{@tests.count(entry => entry.verdict == verdict).with_commas()} {verdict.name}"
  )
  bystanders = @tests.count(entry => entry.bystander)
  aside = if bystanders > 0 { " ({bystanders.with_noun("bystander", "bystanders")})" } else { "" }
  "{@tests.size.with_noun("test", "tests")}: {counts.join(", ")}{aside}"
}

// Only an entry's first line starts at the margin, so a test's output can't pass for a verdict.
fn Entry.to_text(self) -> Text {
  heading = "{@verdict.name.pad_end(6)}  {printf.replace_control_chars(@name)}"
  mark = if @bystander { "  [bystander]" } else { "" }
  if @verdict is :passed { return "{heading}  ({@attempts[0].time}){mark}\n" }

  var text = "{heading}{mark}\n"
  for at, attempt in @attempts {
    reason = if attempt.reason is some(why) { ": the child {printable(why)}" } else { "" }
    text.add("  attempt {at + 1} {attempt.outcome.name} after {attempt.time}{reason}\n")
    for line in attempt.output.lines() { text.add("    | {printable(line)}\n") }
  }

  text
}

fn printable(line: Str) -> Text { printf.replace_control_chars(line.replace("\t", "    ")) }
