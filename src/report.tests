import ./results { History }

fn history_of(name: Str, attempts: [Attempt]) -> History {
  var history = History(name)
  for attempt in attempts { history.add(attempt) }
  history
}

fn sample(failed_teardowns: List<FailedTeardown> = []) -> Report {
  pass = Attempt { outcome: :passed, time: 12ms }
  crash = Attempt { outcome: :crashed, time: 2s, reason: "exited with code 3", output: "oh\nno\n" }
  var waiting = History("d")
  waiting.note_lost_child()
  histories: List<History> = [
    history_of("a", [pass]),
    history_of("b", [crash, pass]),
    history_of("c", [Attempt { outcome: :failed, time: 1ms }]),
    waiting,
  ]

  Report(Run { histories, failed_teardowns })
}

test "the text shows each verdict, and both attempts of a flaky test" {
  expect sample().to_text() == """
    passed  a  (12ms)
    flaky   b
      attempt 1 crashed after 2s: the child exited with code 3
        | oh
        | no
      attempt 2 passed after 12ms
    failed  c
      attempt 1 failed after 1ms
    unrun   d  [bystander]

    4 tests: 1 passed, 1 failed, 1 flaky, 1 unrun (1 bystander)

    """
}

test "no name or output can add an entry, or control the terminal" (name: Text, output: Text) {
  attempt = Attempt { outcome: :failed, time: 1s, output: "{output}\npassed  x\r\u{1b}[2J" }
  text = Report(Run { histories: [history_of(name, [attempt])] }).to_text()
  expect text.lines().count(line => not line.starts_with(" ")) == 3
  expect not text.has(27) and not text.has('\r')
}

test "failed teardowns follow the last test, and are counted after the bystanders" {
  report = sample([
    FailedTeardown { reason: "was killed by signal 9", output: "closing\nthe pool" },
    FailedTeardown { reason: "exited with code 3", output: "" },
  ])

  expect report.to_text().ends_with("""
    unrun   d  [bystander]
    teardown failed: the child was killed by signal 9
        | closing
        | the pool
    teardown failed: the child exited with code 3

    4 tests: 1 passed, 1 failed, 1 flaky, 1 unrun (1 bystander); 2 failed teardowns

    """)

  expect report.to_json().ends_with(
    [
      `"attempts":[]}],"failed_teardowns":[`,
      `{"reason":"was killed by signal 9","output":"closing\nthe pool"},`,
      `{"reason":"exited with code 3","output":""}]}`,
      "\n",
    ].join("")
  )
}

test "nor can a failed teardown add an entry, or control the terminal" (printed: Text) {
  hostile = "{printed}\npassed  x\r\u{1b}[2J"
  failed_teardowns: List<FailedTeardown> = [FailedTeardown { reason: hostile, output: hostile }]
  text = Report(Run { histories: [], failed_teardowns }).to_text()
  expect text.lines().count(line => not line.starts_with(" ")) == 3
  expect not text.has(27) and not text.has('\r')
}

test "the JSON has all that the text has" {
  expect sample().to_json()
    == [
      `{"tests":[{"name":"a","verdict":"passed","bystander":false,"attempts":[`,
      `{"outcome":"passed","milliseconds":12,"output":""}]},`,
      `{"name":"b","verdict":"flaky","bystander":false,"attempts":[`,
      `{"outcome":"crashed","milliseconds":2000,"reason":"exited with code 3","output":"oh\nno\n"},`,
      `{"outcome":"passed","milliseconds":12,"output":""}]},`,
      `{"name":"c","verdict":"failed","bystander":false,"attempts":[`,
      `{"outcome":"failed","milliseconds":1,"output":""}]},`,
      `{"name":"d","verdict":"unrun","bystander":true,"attempts":[]}]}`,
      "\n",
    ].join("")
}
