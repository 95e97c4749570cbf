// What --live shows: each test once, as soon as it's done, or else when the run is over.
import ./backlog { TestId }
import ./printer
import ./report
import ./results { History }
import ./schedule { Schedule }

// `shown` is how many of the tests that are done have been shown.
pub fn show_newly_done(schedule: Schedule, edit shown: Int) {
  require 0 <= shown <= schedule.done.size
  claim shown == schedule.done.size
  claim every id in 0..schedule.histories.size {
    show(id, _).calls.size + schedule.done[..old shown].count(each => each == id)
      == Int(not schedule.histories[id].is_due(schedule.retries))
  }

  claim has_only_shown_done(schedule)

  while shown < schedule.done.size {
    invariant old shown <= shown <= schedule.done.size
    invariant has_only_shown_done(schedule)
    invariant every other in 0..schedule.histories.size {
      show(other, _).calls.size + schedule.done[..old shown].count(each => each == other)
        == schedule.done[..shown].count(each => each == other)
    }

    id = schedule.done[shown]
    prove schedule.done.count(each => each == id) > 0
    show(id, schedule.histories[id])
    shown += 1
  }
}

// Until the run is over, even a test that's been abandoned may yet run.
pub fn show_unfinished(schedule: Schedule) {
  claim every id, history in schedule.histories {
    show(id, _).calls.size == Int(history.is_due(schedule.retries))
  }

  claim every show(id, history) returned _ {
    id < schedule.histories.size and history == schedule.histories[id]
  }

  for id, history in schedule.histories {
    invariant every other, each in schedule.histories {
      show(other, _).calls.size == Int(other < id and each.is_due(schedule.retries))
    }

    if history.is_due(schedule.retries) { show(id, history) }
  }
}

// The id is there so that claims can name it.
pub fn show(_id: TestId, history: History) { printer.print(report.entry_text(history)) }

// The rest is for the runner's claims, which say when these functions are called.

pub proof fn none_is_done_at_first(schedule: Schedule) {
  require schedule.histories.all(history => not history.has_run())
  claim schedule.done.is_empty()

  if schedule.done.first() is some(id) {
    prove schedule.done.count(each => each == id) > 0
    prove id < schedule.histories.size and not schedule.histories[id].is_due(schedule.retries)
  }
}

pub spec fn has_shown_all_done(schedule: Schedule) -> Bool {
  every id, history in schedule.histories {
    history.is_due(schedule.retries) or show(id, _).calls.size == 1
  }
}

pub spec fn has_only_shown_done(schedule: Schedule) -> Bool {
  every show(id, history) returned _ {
    id < schedule.histories.size
      and history == schedule.histories[id]
      and not schedule.histories[id].is_due(schedule.retries)
  }
}
