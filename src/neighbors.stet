// Finds the branches to reroute together, which are those that are the fewest open streets apart.
// Rule 10 in NOTES.md takes two searches. `on_same_side` finds a branch alone, or with neighbors
// that can be reached without crossing the main. `on_any_side` finds the groups that cross it.
import ./layout { Layout }
import ./survey { Junction }

// Finds this many branch heads, or as many as there are, nearest first. It doesn't cross the main,
// where a nearer head could crowd out a saving on this side.
pub fn on_same_side(layout: Layout, start: Junction, count: Size) -> List<Junction> {
  var heads = List<Junction>(), seen = Set.of([start]), waiting = Deque<Junction>()
  waiting.push_back(start)
  while heads.size < count and waiting.pop_front() is some(junction) {
    if layout.is_branch_head(junction) { heads.push(junction) }
    if layout.survey.on_main[junction] { continue }
    for exit in layout.exits[junction] {
      if seen.add(exit.to) { waiting.push_back(exit.to) }
    }
  }

  heads
}

pub data Neighbor { head: Junction, is_across_main: Bool }

// Finds this many branch heads for every junction, nearest first, even across the main. It spreads
// from all the heads at once, or each lane that leaves the main would search all the others.
pub fn on_any_side(layout: Layout, count: Size) -> List<List<Neighbor>> {
  var nearest = List.filled(layout.exits.size, List<Neighbor>())
  var waiting = Deque<(Junction, Neighbor)>()
  for head in 0..layout.exits.size {
    if layout.is_branch_head(head) {
      waiting.push_back((head, Neighbor { head, is_across_main: false }))
    }
  }

  while waiting.pop_front() is some((junction, neighbor)) {
    edit found = nearest[junction]
    if found.size == count or found.any(near => near.head == neighbor.head) { continue }
    found.push(neighbor)

    is_across_main = neighbor.is_across_main or layout.survey.on_main[junction]
    for exit in layout.exits[junction] {
      waiting.push_back((exit.to, Neighbor { ..neighbor, is_across_main }))
    }
  }

  nearest
}
