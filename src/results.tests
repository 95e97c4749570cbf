fn history_of(outcomes: [Outcome]) -> History {
  var history = History("a")
  for outcome in outcomes { history.add(Attempt { outcome, time: 1s }) }
  history
}

test "each verdict" {
  bad: Outcome = each(:failed, :crashed, :hung)
  expect history_of([]).verdict() == :unrun
  expect history_of([:passed]).verdict() == :passed
  expect history_of([bad]).verdict() == :failed
  expect history_of([bad, :failed]).verdict() == :failed
  expect history_of([bad, :passed]).verdict() == :flaky
}

test "a test is due until it passes or has used its retries" {
  expect history_of([]).is_due(0)
  expect not history_of([:failed]).is_due(0)
  expect history_of([:failed]).is_due(1)
  expect not history_of([:failed, :hung]).is_due(1)
  expect not history_of([:passed]).is_due(5)
}

test "a flaky test doesn't fail the suite, but an unrun one does" {
  expect Run { histories: [history_of([:passed]), history_of([:failed, :passed])] }.is_success()
  expect not Run { histories: [history_of([:passed]), history_of([])] }.is_success()
  expect not Run { histories: [history_of([:crashed])] }.is_success()
}
