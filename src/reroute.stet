// Makes a plan cheaper, by removing branches and looking for a cheaper way to connect them.
import ./layout { Layout }
import ./plan { Plan }
import ./reconnect
import ./survey { Junction, SegmentId }

// How many neighboring branches are removed together. It takes at least two to find a trench that
// only pays when it's shared. Each one beyond four doubles the time, and saves under 0.1%.
const group_size = 4

// Returns the segments to dig instead. It ends because every change makes the plan cheaper.
pub fn improve(plan: Plan) -> List<SegmentId> {
  // It only stops after a pass that takes the branches four at a time, and one that looks across
  // the main, have both rerouted none.
  claim last reroute_each_branch(_, size) returned false and size == 4
  claim last reroute_across_main(_) returned false

  var layout = Layout.of(plan.survey, plan.trenches)

  // Single branches go first, as they're much quicker to try.
  while reroute_each_branch(edit layout, 1) {}
  while reroute_each_branch(edit layout, group_size) or reroute_across_main(edit layout) {}

  layout.dug()
}

// Returns whether anything changed. One saving often opens up the next, all along a road. So the
// branches around a change get another turn in this pass, where each would have needed a new one.
fn reroute_each_branch(edit layout: Layout, size: Size) -> Bool {
  claim result == (reroute returned true)
  claim before reroute(_, group) {
    last nearest_heads(_, _, count) returned found and count == size and found == group
  }

  var has_changed = false, turns = Deque<Junction>()
  var has_turn = List.filled(layout.exits.size, true)
  for junction in 0..layout.exits.size { turns.push_back(junction) }
  while turns.pop_front() is some(junction) {
    has_turn[junction] = false
    if not layout.is_branch_head(junction) { continue }
    heads = nearest_heads(layout, junction, size)
    adjoining = heads.flat_map(head => layout.adjoining_heads(head))
    if not reroute(edit layout, heads) { continue }
    has_changed = true

    // The nearest may all be in one courtyard, and the adjoining leave out other taps' branches.
    for head in adjoining + nearest_heads(layout, junction, 2 * group_size) {
      if not replace(edit has_turn[head], true) { turns.push_back(head) }
    }
  }

  has_changed
}

// Finds this many branch heads, or as many as there are, by the fewest streets from a junction. It
// keeps to that side of the main, whose savings a nearer head on the other side could crowd out.
fn nearest_heads(layout: Layout, start: Junction, count: Size) -> List<Junction> {
  var heads = List<Junction>(), seen = Set.of([start]), waiting = Deque<Junction>()
  waiting.push_back(start)
  while heads.size < count and waiting.pop_front() is some(junction) {
    if layout.is_branch_head(junction) { heads.push(junction) }
    if layout.survey.on_main[junction] { continue }
    for exit in layout.exits[junction] {
      if seen.add(exit.to) { waiting.push_back(exit.to) }
    }
  }

  heads
}

// Two branches can share a new trench though the fewest streets between them pass the main. This
// tries each group that has such a neighbor, and returns whether anything changed.
fn reroute_across_main(edit layout: Layout) -> Bool {
  claim result == (reroute returned true)

  var has_changed = false
  for junction, neighbors in neighbors_by_junction(layout) {
    if not layout.is_branch_head(junction) or not neighbors.any(near => near.is_across_main) {
      continue
    }

    // An earlier change may have taken up a fork.
    heads = neighbors.map(near => near.head).filter(head => layout.is_branch_head(head))
    if reroute(edit layout, heads) { has_changed = true }
  }

  has_changed
}

data Neighbor { head: Junction, is_across_main: Bool }

// Finds a group's worth of branch heads for each junction, by the fewest streets. It spreads from
// all the heads at once, or each lane that leaves the main would search all the others.
fn neighbors_by_junction(layout: Layout) -> List<List<Neighbor>> {
  var nearest = List.filled(layout.exits.size, List<Neighbor>())
  var waiting = Deque<(Junction, Neighbor)>()
  for head in 0..layout.exits.size {
    if layout.is_branch_head(head) {
      waiting.push_back((head, Neighbor { head, is_across_main: false }))
    }
  }

  while waiting.pop_front() is some((junction, neighbor)) {
    edit found = nearest[junction]
    if found.size == group_size or found.any(near => near.head == neighbor.head) { continue }
    found.push(neighbor)

    is_across_main = neighbor.is_across_main or layout.survey.on_main[junction]
    for exit in layout.exits[junction] {
      waiting.push_back((exit.to, Neighbor { ..neighbor, is_across_main }))
    }
  }

  nearest
}

// Reconnects these branches if that's cheaper, and otherwise leaves them as they were.
fn reroute(edit layout: Layout, heads: [Junction]) -> Bool {
  cut = layout.cut(heads)
  saved = cut.lifted.sum(trench => layout.survey.segments[trench.segment].price.units)
  trenches = reconnect.cheapest(layout, cut.heads, budget: saved) else {
    layout.undo(cut)
    return false
  }

  for trench in trenches { layout.graft(trench) }
  true
}
