// After a false start, and until a test begins, the tests of each resource take turns with those of
// the others and those that need none. Otherwise the tests of one broken resource could use up
// every start, and stop the run for all the others.
import ./resources { Needs, Resource }

// Of two tests, it's the turn of the one that's greater in the first field that differs.
pub data Trust {
  // This falls with each false start of a test that shares a resource, or also needs none.
  in_resources: Int = 0,
  // This only falls if the needs are the same, so a resource that all tests share hides no other.
  in_needs: Int = 0,
}

pub Trust is Ordered

// The tests that need the same resources.
data Group { needed: List<Resource>, trust: Trust = Trust {} }

pub type Turns {
  // If not, every test has the same trust.
  pub readonly are_being_taken: Bool = false,
  groups: List<Group>,
  group_of: List<Size>,  // By test.
}

pub fn Turns.new(test_count: Size, needs: Needs) -> Turns {
  var positions = Map<List<Resource>, Size>(), group_of = List<Size>()
  for id in 0..test_count {
    group_of.push(positions.get_or_insert(needs.of(id), positions.size))
  }

  Turns { groups: positions.keys().map(needed => Group { needed }), group_of }
}

pub fn Turns.trust(self, id: Size) -> Trust { @groups[@group_of[id]].trust }

pub fn Turns.note_false_start(edit self, id: Size) {
  if @groups.size == 1 { return }
  @are_being_taken = true
  suspects = copy @groups[@group_of[id]].needed
  for edit group in @groups {
    if group.needed == suspects {
      group.trust.in_resources -= 1
      group.trust.in_needs -= 1
    } else if group.needed.any(resource => suspects.has(resource)) {
      group.trust.in_resources -= 1
    }
  }
}

pub fn Turns.forget_false_starts(edit self) {
  if not @are_being_taken { return }
  @are_being_taken = false
  for edit group in @groups { group.trust = Trust {} }
}
