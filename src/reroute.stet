// Makes a plan cheaper, by removing branches and looking for a cheaper way to connect them.
import ./layout { Layout }
import ./neighbors
import ./plan { Plan }
import ./reconnect
import ./survey { Junction, SegmentId }
import ./turns { Turns }

// How many neighboring branches are removed together. It takes at least two to find a trench that
// only pays when it's shared. Each one beyond four doubles the time, and saves under 0.1%.
const group_size = 4

// How many of the branches nearest to a change get another turn. The first `group_size` may just be
// those that changed, so this reaches a whole group further.
const revisit_count = 2 * group_size

// Returns the segments to dig instead. It ends because every change makes the plan cheaper.
pub fn improve(plan: Plan) -> List<SegmentId> {
  // It only stops after a pass that takes the branches four at a time, and one that looks across
  // the main, have both rerouted none.
  claim last reroute_each_branch(_, size) returned false and size == 4
  claim last reroute_across_main(_) returned false

  var layout = Layout.of(plan.survey, plan.trenches)

  // Single branches go first, as they're much quicker to try.
  while reroute_each_branch(edit layout, 1) {}
  while reroute_each_branch(edit layout, group_size) or reroute_across_main(edit layout) {}

  layout.dug()
}

// Returns whether anything changed. One saving often opens up the next, all along a road. So the
// branches around a change get another turn in this pass, where each would have needed a new one.
fn reroute_each_branch(edit layout: Layout, size: Size) -> Bool {
  claim result == (reroute returned true)
  claim before reroute(_, group) {
    last neighbors.on_same_side(_, _, count) returned found and count == size and found == group
  }

  var has_changed = false, turns = Turns.for_all(layout.exits.size)
  while turns.next() is some(junction) {
    if not layout.is_branch_head(junction) { continue }
    heads = neighbors.on_same_side(layout, junction, size)
    along_old_trenches = heads.flat_map(head => layout.adjoining_heads(head))
    if not reroute(edit layout, heads) { continue }
    has_changed = true

    // Neither list is enough alone. The next branch along a trench may be far down the road, and a
    // branch in the next street may be fed from another part of the main.
    turns.add_all(along_old_trenches)
    turns.add_all(neighbors.on_same_side(layout, junction, revisit_count))
  }

  has_changed
}

// Two branches can share a new trench though the fewest streets between them pass the main. This
// tries each group that has such a neighbor, and returns whether anything changed.
fn reroute_across_main(edit layout: Layout) -> Bool {
  claim result == (reroute returned true)

  var has_changed = false
  for junction, group in neighbors.on_any_side(layout, group_size) {
    if not layout.is_branch_head(junction) { continue }
    if not group.any(near => near.is_across_main) { continue }

    // An earlier change may have taken up a fork.
    heads = group.map(near => near.head).filter(head => layout.is_branch_head(head))
    if reroute(edit layout, heads) { has_changed = true }
  }

  has_changed
}

// Reconnects these branches if that's cheaper, and otherwise leaves them as they were.
fn reroute(edit layout: Layout, heads: [Junction]) -> Bool {
  cut = layout.cut(heads)
  saved = cut.lifted.sum(trench => layout.survey.segments[trench.segment].price.units)
  trenches = reconnect.cheapest(layout, cut.heads, cost_to_beat: saved) else {
    layout.undo(cut)
    return false
  }

  for trench in trenches { layout.graft(trench) }
  true
}
