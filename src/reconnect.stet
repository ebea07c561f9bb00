// Finds the cheapest way to get gas back to a few branches that have been cut off, which may share
// their new trenches or feed one another.
//
// This is Dreyfus and Wagner's search for a Steiner tree, with each branch shrunk to one point. For
// each subset of the branches, it finds what it costs to bring them together at each place. The
// work doubles with each branch.
import ./layout { Exit, Layout }
import ./plan { Trench }
import ./survey { Junction }

// A junction, a whole branch (which goes by its head's number), or `supply`.
type Place = Int

// The main and all the trenches that still lead to it.
const supply = -1

// A bit for each of the branches.
type Subset = Size

// The cheapest way found so far to bring a subset of the branches together at a place.
data Route { paise: Int, last_step: Step }

type Step =
  | start               // The place is the subset's only branch.
  | dig(Trench)         // The subset comes together at this trench's far end.
  | join(part: Subset)  // This part of the subset and the rest come here separately.

type Search {
  layout: read Layout,
  cost_to_beat: Int,                                // In paise.
  head_of: Map<Junction, Junction>,                 // For each junction of a branch.
  ways_out: Map<Junction, List<(Junction, Exit)>>,  // For each branch, by its head.
  solved: List<Map<Place, Route>>,                  // The best routes of each finished subset.
}

// Returns the trenches to graft on, or none if they can't beat that cost, in paise.
pub fn cheapest(layout: Layout, heads: [Junction], cost_to_beat: Int) -> List<Trench>? {
  var search = Search.new(layout, heads, cost_to_beat)
  everything = (1 << heads.size) - 1
  for subset in 1..=everything {
    search.solved.push(search.spread(search.meeting_places(subset, heads)))
  }

  if not search.solved[everything].has(supply) { return none }
  var trenches = List<Trench>()
  search.trace_back(everything, supply, edit trenches)
  trenches
}

fn Search.new(layout: Layout, heads: [Junction], cost_to_beat: Int) -> Search {
  from layout

  var search = Search { layout, cost_to_beat, head_of: Map(), ways_out: Map(), solved: [Map()] }
  for head in heads {
    branch = layout.branch(head)
    for junction in branch { search.head_of[junction] = head }

    var ways_out = List<(Junction, Exit)>()
    for junction in branch {
      for exit in layout.exits[junction] {
        if exit.paise < cost_to_beat and search.head_of.get(exit.to) != head {
          ways_out.push((junction, exit))
        }
      }
    }

    search.ways_out[head] = ways_out
  }

  search
}

fn Search.place_of(self, junction: Junction) -> Place {
  if not @layout.has_supply(junction) { return junction }
  @head_of.get(junction) else supply
}

// The search for one subset's routes, while it's under way. They then go into `Search.solved`.
type SubsetSearch {
  best_to: Map<Place, Route>,
  others: List<Place>,  // The supply, and the branches that aren't in the subset.
  limit: Int,           // A route is only of use if it costs less than this, in paise.
}

// This subtracts, since the sum could overflow.
fn SubsetSearch.can_afford(self, before: Int, more: Int) -> Bool { more < @limit - before }

// Keeps a route if it's the best yet to its place. One that's dearer than a route to the supply or
// to another branch is of no use, since the subset could go there instead. One that ties is kept,
// or two subsets could each rely on going to the other.
fn SubsetSearch.offer(edit self, place: Place, paise: Int, step: Step) -> Bool {
  require paise < @limit

  if @best_to.get(place) is some(best) and best.paise <= paise { return false }
  @best_to[place] = Route { paise, last_step: step }
  if @others.has(place) { @limit = paise + 1 }
  true
}

// Finds where a subset comes together with no more digging, given the routes for the smaller ones.
fn Search.meeting_places(self, subset: Subset, heads: [Junction]) -> SubsetSearch {
  var current = SubsetSearch { best_to: Map(), others: [supply], limit: @cost_to_beat }
  for index, head in heads {
    if subset == 1 << index {
      current.best_to[head] = Route { paise: 0, last_step: :start }
    }

    if (subset & (1 << index)) == 0 { current.others.push(head) }
  }

  for part in 1..subset {
    rest = subset - part
    if (part & rest) != 0 or part > rest { continue }
    for place, first in @solved[part] {
      second = @solved[rest].get(place) else continue
      if current.can_afford(first.paise, second.paise) {
        _ = current.offer(place, first.paise + second.paise, :join(part))
      }
    }
  }

  current
}

// Extends the routes along the streets, cheapest first, as in Dijkstra's search.
fn Search.spread(self, take current: SubsetSearch) -> Map<Place, Route> {
  var queue = Heap.of(current.best_to.map((place, route) => (route.paise, place)), (a, b) => a < b)
  while queue.pop((a, b) => a < b) is some((paise, place)) {
    if current.others.has(place) { break }
    if paise > current.best_to[place].paise { continue }
    @each_way_out(place, (junction, exit) => {
      if not current.can_afford(paise, exit.paise) { return }
      next = @place_of(exit.to)
      trench = Trench { segment: exit.segment, from: exit.to, to: junction }
      if current.offer(next, paise + exit.paise, :dig(trench)) {
        queue.push((paise + exit.paise, next), (a, b) => a < b)
      }
    })
  }

  current.best_to
}

fn Search.each_way_out(self, place: Junction, visit: fn(Junction, Exit)) {
  if @ways_out.get(place) is some(ways_out) {
    for (junction, exit) in ways_out { visit(junction, exit) }
  } else {
    for exit in @layout.exits[place] { visit(place, exit) }
  }
}

// Adds the trenches of a subset's route to a place. It only recurses where the subset splits.
fn Search.trace_back(self, subset: Subset, end: Place, edit trenches: List<Trench>) {
  var place = end
  loop {
    match @solved[subset][place].last_step {
      :start => return
      :dig(trench) => {
        trenches.push(trench)
        place = @place_of(trench.to)
      }
      :join(part) => {
        @trace_back(part, place, edit trenches)
        return @trace_back(subset - part, place, edit trenches)
      }
    }
  }
}
