// The report that ends a run.
import json { Json }
import printf
import ./results { Attempt, FailedTeardown, History, Run, Verdict }

data Entry { name: Text, verdict: Verdict, bystander: Bool, attempts: List<Attempt> }

fn Entry.new(history: History) -> Entry {
  Entry {
    name: history.name,
    verdict: history.verdict(),
    bystander: history.is_bystander,
    attempts: history.attempts,
  }
}

pub type Report {
  tests: List<Entry>,
  failed_teardowns: List<FailedTeardown>?,  // JSON leaves out a none, but not an empty list.
}

Report is Json

pub fn Report.new(run: Run) -> Report {
  // Each test has one entry, in the list's order, with all of its attempts.
  claim result.tests.size == run.histories.size
  claim every at, entry in result.tests {
    entry.name == run.histories[at].name
      and entry.attempts == run.histories[at].attempts
      and entry.verdict == run.histories[at].verdict()
      and entry.bystander == run.histories[at].is_bystander
  }

  claim (result.failed_teardowns else []) == run.failed_teardowns

  Report {
    tests: run.histories.map(history => Entry(history)),
    failed_teardowns: if run.failed_teardowns.is_empty() { none } else { run.failed_teardowns },
  }
}

pub fn Report.to_json(self) -> Text { "{json.encode(self)}\n" }

pub fn Report.to_text(self) -> Text {
  var text = ""
  for entry in @tests { text.add(entry.to_text()) }
  text + @ending()
}

// One test's part of the text.
pub fn entry_text(history: History) -> Text { Entry(history).to_text() }

// The part of the text that follows the last test.
pub fn Report.ending(self) -> Text {
  var text = ""
  for teardown in @failed_teardowns else [] {
    text.add("teardown failed: the child {printable(teardown.reason)}\n")
    text.add(indented(teardown.output))
  }

  text + "\n{@summary()}\n"
}

fn Report.summary(self) -> Text {
  counts = Verdict.all.map(
    verdict => "{@tests.count(entry => entry.verdict == verdict).with_commas()} {verdict.name}"
  )
  bystanders = @tests.count(entry => entry.bystander)
  aside = if bystanders > 0 { " ({bystanders.with_noun("bystander", "bystanders")})" } else { "" }
  line = "{@tests.size.with_noun("test", "tests")}: {counts.join(", ")}{aside}"
  teardowns = @failed_teardowns else return line
  "{line}; {teardowns.size.with_noun("failed teardown", "failed teardowns")}"
}

// Only an entry's first line starts at the margin, so a test's output can't pass for a verdict.
fn Entry.to_text(self) -> Text {
  heading = "{@verdict.name.pad_end(6)}  {printf.replace_control_chars(@name)}"
  mark = if @bystander { "  [bystander]" } else { "" }
  if @verdict is :passed { return "{heading}  ({@attempts[0].time}){mark}\n" }

  var text = "{heading}{mark}\n"
  for at, attempt in @attempts {
    reason = if attempt.reason is some(why) { ": the child {printable(why)}" } else { "" }
    text.add("  attempt {at + 1} {attempt.outcome.name} after {attempt.time}{reason}\n")
    text.add(indented(attempt.output))
  }

  text
}

fn indented(output: Str) -> Text {
  output.lines().map(line => "    | {printable(line)}\n").join("")
}

fn printable(line: Str) -> Text { printf.replace_control_chars(line.replace("\t", "    ")) }
