// Makes a plan cheaper, by removing branches and looking for a cheaper way to connect them.
import ./layout { Layout }
import ./plan { Plan }
import ./reconnect
import ./survey { Junction, SegmentId }

// How many neighboring branches are removed together. It takes at least two to find a trench that
// only pays when it's shared. Each one beyond four doubles the time, and saves under 0.1%.
const group_size = 4

// Returns the segments to dig instead. It ends because every change makes the plan cheaper.
pub fn improve(plan: Plan) -> List<SegmentId> {
  // It only stops after a pass that takes the branches four at a time, and reroutes none.
  claim last reroute_each_branch(_, size) returned false and size == 4

  var layout = Layout.of(plan.survey, plan.trenches)

  // Single branches go first, as they're much quicker to try.
  for size in [1, group_size] {
    while reroute_each_branch(edit layout, size) {}
  }

  layout.dug()
}

// Returns whether anything changed.
fn reroute_each_branch(edit layout: Layout, size: Size) -> Bool {
  claim result == (reroute returned true)
  claim before nearest_heads(_, _, count) { count == size }

  var has_changed = false
  for junction in 0..layout.exits.size {
    if not layout.is_branch_head(junction) { continue }
    heads = nearest_heads(layout, junction, size)
    if reroute(edit layout, heads) { has_changed = true }
  }

  has_changed
}

// Finds this many branch heads, or as many as there are, by the fewest streets from a junction.
fn nearest_heads(layout: Layout, start: Junction, count: Size) -> List<Junction> {
  var heads = List<Junction>(), seen = Set.of([start]), waiting = Deque<Junction>()
  waiting.push_back(start)
  while heads.size < count and waiting.pop_front() is some(junction) {
    if layout.is_branch_head(junction) { heads.push(junction) }

    // Two branches gain nothing by sharing a route that passes the main.
    if layout.survey.on_main[junction] { continue }
    for exit in layout.exits[junction] {
      if seen.add(exit.to) { waiting.push_back(exit.to) }
    }
  }

  heads
}

// Reconnects these branches if that's cheaper, and otherwise leaves them as they were.
fn reroute(edit layout: Layout, heads: [Junction]) -> Bool {
  cut = layout.cut(heads)
  saved = cut.lifted.sum(trench => layout.survey.segments[trench.segment].price.units)
  trenches = reconnect.cheapest(layout, cut.heads, budget: saved) else {
    layout.undo(cut)
    return false
  }

  for trench in trenches { layout.graft(trench) }
  true
}
