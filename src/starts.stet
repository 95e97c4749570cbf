// Decides which workers may start a child, and when to give up on the command.
//
// A false start is a child that ends without beginning any test. It costs no test a retry, so only
// the limits here keep a broken command from being started forever. It may be the fault of the
// command, of one test, or of too many children at once, so giving up goes in stages:
//
// 1. A worker gives up after three false starts in a row.
// 2. Once all have given up, one of them starts lone children, one at a time. A lone child's false
//    start abandons the test that it was sent.
// 3. Once ten tests are abandoned, the run stops.
//
// A test that begins shows that the command works, and so undoes the first two.
import ./backlog { Taker, TestId }

const max_false_starts = 3

pub const max_abandoned = 10

// The worker that starts the lone children.
pub const lone_worker = 0

// The claims have their own copies of the limits, so that a slip in one above fails a proof.
pub spec fn false_starts_per_worker() -> Int { 3 }

pub spec fn lone_children_in_a_row() -> Int { 10 }

pub type Starts {
  false_starts_in_a_row: List<Size>,  // By worker. Those of lone children aren't counted here.
  pub readonly have_all_given_up: Bool = false,  // If so, any child is a lone child.
  pub readonly abandoned: List<TestId> = [],  // One for each lone child since a test last began.
}
  claim every count in @false_starts_in_a_row { count <= false_starts_per_worker() }
  claim @have_all_given_up
    or any count in @false_starts_in_a_row { count < false_starts_per_worker() }
  // No test stays abandoned once another has begun.
  claim @have_all_given_up or @abandoned.is_empty()
  claim @abandoned.size <= lone_children_in_a_row()
  claim every method { @worker_count() == old @worker_count() }

pub fn Starts.new(worker_count: Size) -> Starts {
  require worker_count > 0

  Starts { false_starts_in_a_row: List.filled(worker_count, 0) }
}

pub spec fn Starts.worker_count(self) -> Int { @false_starts_in_a_row.size }

// Whether the worker has had all the false starts in a row that it's allowed.
pub spec fn Starts.has_used_its_starts(self, worker: Size) -> Bool {
  @false_starts_in_a_row[worker] == false_starts_per_worker()
}

// How many more false starts the worker may have, if no test begins. However long the list is,
// that's three for each worker, and ten more for the first.
pub spec fn Starts.left_for(self, worker: Size) -> Int {
  (if @have_all_given_up { 0 } else { false_starts_per_worker() - @false_starts_in_a_row[worker] })
    + if worker == 0 { lone_children_in_a_row() - @abandoned.size } else { 0 }
}

// The same, for all the workers together.
pub spec fn Starts.left_in_all(self) -> Int {
  claim result >= 0

  lone_children_in_a_row()
    - @abandoned.size
    + if @have_all_given_up {
      0
    } else {
      @false_starts_in_a_row.sum(count => false_starts_per_worker() - count)
    }
}

pub fn Starts.has_given_up(self, worker: Size) -> Bool {
  @have_all_given_up or @false_starts_in_a_row[worker] == max_false_starts
}

// Whether the command looks so broken that no more children will be started.
pub fn Starts.has_stopped(self) -> Bool {
  claim result == (@abandoned.size == lone_children_in_a_row())

  @abandoned.size == max_abandoned
}

pub fn Starts.may_start_child(self, worker: Size) -> Bool {
  if @have_all_given_up {
    worker == lone_worker and not @has_stopped()
  } else {
    not @has_given_up(worker)
  }
}

// What kind of child a worker would start now.
pub fn Starts.next_child(self) -> Taker {
  if @have_all_given_up { :lone_child(@abandoned.size + 1) } else { :ordinary_child }
}

// The worker's child, which wasn't a lone child, has ended without beginning any test.
pub fn Starts.note_false_start(edit self, worker: Size) {
  proved require worker < @worker_count() and not @has_given_up(worker)
  claim @left_in_all() < old @left_in_all()
  claim every each in 0..@worker_count() {
    @left_for(each) == old @left_for(each) - Int(each == worker)
  }

  @false_starts_in_a_row[worker] += 1
  @have_all_given_up = @false_starts_in_a_row.all(count => count == max_false_starts)
}

// Moves on to lone children, whatever false starts the workers have left.
pub fn Starts.give_up_all(edit self) {
  claim @have_all_given_up and @abandoned == old @abandoned
  claim @left_in_all() <= old @left_in_all()
  claim every each in 0..@worker_count() { @left_for(each) <= old @left_for(each) }

  @have_all_given_up = true
}

// A lone child has ended without beginning this test.
pub fn Starts.abandon(edit self, id: TestId) {
  proved require @have_all_given_up and not @has_stopped()

  @abandoned.push(id)
}

// The worker's child has begun a test. Returns the tests that were abandoned, in the list's order.
pub fn Starts.note_test_begun(edit self, worker: Size) -> List<TestId> {
  proved require worker < @worker_count()
  claim not @have_all_given_up and not @has_given_up(worker)
  claim every id: Int {
    result.count(each => each == id) == (old @abandoned).count(each => each == id)
  }

  if @have_all_given_up {
    taken_back = @abandoned.sorted()
    self = Starts(@false_starts_in_a_row.size)
    return taken_back
  }

  @false_starts_in_a_row[worker] = 0

  // There may be no room for more children, so just one worker comes back, for one try. If its test
  // begins, that brings back the next.
  if @false_starts_in_a_row.find(max_false_starts) is some(idle) {
    @false_starts_in_a_row[idle] -= 1
  }

  []
}
