// Which resources each worker's child holds.
import ./resources { Resource }

pub type Holdings { by_worker: List<List<Resource>> }
  // No resource is ever held by more children than its limit.
  claim every resource: Resource {
    @by_worker.count(held => held.has(resource)) <= resource.limit
  }
  claim every method { @worker_count() == old @worker_count() }

pub fn Holdings.new(worker_count: Size) -> Holdings {
  Holdings { by_worker: List.filled(worker_count, List<Resource>()) }
}

pub spec fn Holdings.worker_count(self) -> Int { @by_worker.size }

pub fn Holdings.holds(self, worker: Size, resource: Resource) -> Bool {
  @by_worker[worker].has(resource)
}

// Whether one more child could hold the resource.
fn Holdings.has_room(self, resource: Resource) -> Bool {
  @by_worker.count(held => held.has(resource)) < resource.limit
}

pub fn Holdings.are_free(self, needed: [Resource]) -> Bool {
  needed.all(resource => @has_room(resource))
}

// Limits count children, so a child can always have what it holds already.
pub fn Holdings.can_acquire(self, worker: Size, needed: [Resource]) -> Bool {
  needed.all(resource => @holds(worker, resource) or @has_room(resource))
}

pub fn Holdings.acquire(edit self, worker: Size, needed: [Resource]) {
  proved require @can_acquire(worker, needed)

  for resource in needed { @by_worker[worker].push_unique(resource) }
}

pub fn Holdings.keep_only(edit self, worker: Size, needed: [Resource]) {
  @by_worker[worker].retain(resource => needed.has(resource))
}

pub fn Holdings.release_all(edit self, worker: Size) { @by_worker[worker].clear() }
