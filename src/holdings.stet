// Which resources each worker's child holds.
import ./resources { Resource }

pub type Holdings { by_worker: List<List<Resource>> }
  // No resource is ever held by more children than its limit.
  claim every resource: Resource {
    @by_worker.count(held => held.has(resource)) <= resource.limit
  }
  claim every method { @worker_count() == old @worker_count() }

pub fn Holdings.new(worker_count: Size) -> Holdings {
  claim result.worker_count() == worker_count
  claim every worker in 0..worker_count {
    every resource: Resource { not result.holds(worker, resource) }
  }

  Holdings { by_worker: List.filled(worker_count, List<Resource>()) }
}

pub spec fn Holdings.worker_count(self) -> Int { @by_worker.size }

pub spec fn Holdings.holds(self, worker: Int, resource: Resource) -> Bool {
  0 <= worker < @by_worker.size and @by_worker[worker].has(resource)
}

pub spec fn Holdings.is_full(self, resource: Resource) -> Bool {
  @by_worker.count(held => held.has(resource)) >= resource.limit
}

// Whether one of the resources is at its limit without the worker's child.
pub spec fn Holdings.must_wait(self, worker: Int, needed: [Resource]) -> Bool {
  any resource in needed { @is_full(resource) and not @holds(worker, resource) }
}

fn Holdings.has_room(self, resource: Resource) -> Bool {
  @by_worker.count(held => held.has(resource)) < resource.limit
}

// Whether one more child could hold the resources.
pub fn Holdings.are_free(self, needed: [Resource]) -> Bool {
  claim result == every resource in needed { not @is_full(resource) }

  needed.all(resource => @has_room(resource))
}

// Limits count children, so a child can always have what it holds already.
pub fn Holdings.can_acquire(self, worker: Size, needed: [Resource]) -> Bool {
  claim result == not @must_wait(worker, needed)

  held = @by_worker[worker]
  needed.all(resource => held.has(resource) or @has_room(resource))
}

pub fn Holdings.acquire(edit self, worker: Size, needed: [Resource]) {
  proved require not @must_wait(worker, needed)
  claim every resource: Resource {
    if old @is_full(resource) { @is_full(resource) }
  }

  claim every each in 0..@worker_count() {
    every resource: Resource {
      @holds(each, resource)
        == (old @holds(each, resource) or (each == worker and needed.has(resource)))
    }
  }

  for resource in needed { @by_worker[worker].push_unique(resource) }
}

pub fn Holdings.keep_only(edit self, worker: Size, needed: [Resource]) {
  claim every each in 0..@worker_count() {
    every resource: Resource {
      @holds(each, resource)
        == (old @holds(each, resource) and (each != worker or needed.has(resource)))
    }
  }

  @by_worker[worker].retain(resource => needed.has(resource))
}

pub fn Holdings.release_all(edit self, worker: Size) {
  claim every each in 0..@worker_count() {
    every resource: Resource {
      @holds(each, resource) == (old @holds(each, resource) and each != worker)
    }
  }

  @by_worker[worker].clear()
}

pub proof fn unheld_resource_is_free(holdings: Holdings, resource: Resource) {
  claim if holdings.is_full(resource) {
    any worker in 0..holdings.worker_count() { holdings.holds(worker, resource) }
  }
}
