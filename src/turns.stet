// The junctions that are waiting for a turn in a pass of the rerouting, each at most once.
import ./survey { Junction }

pub type Turns { queue: Deque<Junction>, is_queued: List<Bool> }

pub fn Turns.for_all(junction_count: Size) -> Turns {
  var queue = Deque<Junction>()
  for junction in 0..junction_count { queue.push_back(junction) }
  Turns { queue, is_queued: List.filled(junction_count, true) }
}

pub fn Turns.next(edit self) -> Junction? {
  junction = try @queue.pop_front()
  @is_queued[junction] = false
  junction
}

// A junction that's already waiting keeps its place.
pub fn Turns.add_all(edit self, junctions: [Junction]) {
  for junction in junctions {
    if not replace(edit @is_queued[junction], true) { @queue.push_back(junction) }
  }
}
