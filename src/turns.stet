// After a false start, and until a test begins, the tests of each resource take turns with those of
// the others and those that need none. Otherwise the tests of one broken resource could use up
// every start, and stop the run for all the others.
import ./resources { Needs, Resource }

// The false starts that count against a test, since a test last began. Of two tests, it's the turn
// of the one that has fewer in the first field that differs.
pub data FalseStarts {
  // Those of the tests that share a resource with it, or that need none if it needs none.
  with_shared_resource: Size = 0,
  // Those of the tests with the same needs, so that a resource that all tests share hides no other.
  with_same_needs: Size = 0,
}

pub FalseStarts is Ordered

// The tests that need the same resources.
data Group { needed: List<Resource>, false_starts: FalseStarts = FalseStarts {} }

pub type Turns {
  // If not, no test has any false starts against it.
  pub readonly are_being_taken: Bool = false,
  groups: List<Group>,
  group_of: List<Size>,  // By test.
}

pub fn Turns.new(test_count: Size, needs: Needs) -> Turns {
  var positions = Map<List<Resource>, Size>(), group_of = List<Size>()
  for id in 0..test_count {
    group_of.push(positions.get_or_insert(needs.of(id), positions.size))
  }

  Turns { groups: positions.keys().map(needed => Group { needed }), group_of }
}

pub fn Turns.false_starts(self, id: Size) -> FalseStarts { @groups[@group_of[id]].false_starts }

pub fn Turns.note_false_start(edit self, id: Size) {
  if @groups.size == 1 { return }
  @are_being_taken = true
  suspects = copy @groups[@group_of[id]].needed
  for edit group in @groups {
    if group.needed == suspects {
      group.false_starts.with_shared_resource += 1
      group.false_starts.with_same_needs += 1
    } else if group.needed.any(resource => suspects.has(resource)) {
      group.false_starts.with_shared_resource += 1
    }
  }
}

pub fn Turns.forget_false_starts(edit self) {
  if not @are_being_taken { return }
  @are_being_taken = false
  for edit group in @groups { group.false_starts = FalseStarts {} }
}
