// A plan that's being reworked. A *branch* is a junction with a house or a fork, along with all
// that it feeds. Branches can be cut off, and then grafted back on somewhere else.
import ./plan { Trench }
import ./survey { Junction, SegmentId, Survey }

// An open segment, as seen from one of its ends.
pub data Exit { segment: SegmentId, to: Junction, paise: Int }

pub type Layout {
  pub readonly survey: read Survey,
  // These have an item for each junction.
  pub readonly exits: List<List<Exit>>,
  has_house: List<Bool>,
  feed: List<SegmentId?>,   // The trench that brings gas to it.
  outlet_count: List<Int>,  // How many trenches take gas from it.
}

pub fn Layout.of(survey: Survey, trenches: [Trench]) -> Layout {
  from survey

  open = survey.exits(id => survey.segments[id].status is :open)
  exits = List.filled_by(open.size, junction => open[junction].map(id => Exit {
    segment: id,
    to: survey.segments[id].other_end(junction),
    paise: survey.segments[id].price.units,
  }))

  var layout = Layout {
    survey,
    exits,
    has_house: List.filled(exits.size, false),
    feed: List<SegmentId?>.filled(exits.size, none),
    outlet_count: List.filled(exits.size, 0),
  }

  for applicant in survey.applicants { layout.has_house[applicant.junction] = true }
  for trench in trenches { layout.lay(trench) }
  layout
}

pub fn Layout.dug(self) -> List<SegmentId> { @feed.filter_map(segment => segment) }

// This is also true inside a branch that's cut off, though not at its head.
pub fn Layout.has_supply(self, junction: Junction) -> Bool {
  @survey.on_main[junction] or @feed[junction] is not none
}

pub fn Layout.is_branch_head(self, junction: Junction) -> Bool {
  @feed[junction] is not none and (@has_house[junction] or @outlet_count[junction] > 1)
}

fn Layout.is_outlet(self, exit: Exit) -> Bool { @feed[exit.to] == exit.segment }

// Lists a junction, and all those downstream of it.
pub fn Layout.branch(self, head: Junction) -> List<Junction> {
  var junctions: List<Junction> = [head], done = 0
  while done < junctions.size {
    for exit in @exits[junctions[done]] {
      if @is_outlet(exit) { junctions.push(exit.to) }
    }

    done += 1
  }

  junctions
}

// Lists the first branch head along each trench that meets a junction, downstream or upstream.
pub fn Layout.adjoining_heads(self, start: Junction) -> List<Junction> {
  outlets = @exits[start].filter(exit => @is_outlet(exit))
  var heads = outlets.filter_map(exit => @head_at_or_below(exit.to))
  if @head_above(start) is some(head) { heads.push(head) }
  heads
}

fn Layout.head_at_or_below(self, start: Junction) -> Junction? {
  var at = start
  while not @is_branch_head(at) {
    at = (try @exits[at].first_where(exit => @is_outlet(exit))).to
  }

  at
}

fn Layout.head_above(self, start: Junction) -> Junction? {
  var at = start
  loop {
    at = @survey.segments[try @feed[at]].other_end(at)
    if @is_branch_head(at) { return at }
  }
}

fn Layout.lay(edit self, trench: Trench) {
  require @feed[trench.to] is none

  @feed[trench.to] = trench.segment
  @outlet_count[trench.from] += 1
}

// Takes up the trench that feeds a junction, if it has one.
fn Layout.lift(edit self, to: Junction) -> Trench? {
  segment = try @feed[to].take()
  from = @survey.segments[segment].other_end(to)
  @outlet_count[from] -= 1
  Trench { segment, from, to }
}

// The trenches that were taken up, and the heads of the branches that now have no gas.
pub data Cut { lifted: List<Trench> = [], heads: List<Junction> = [] }

// Cuts these branches off, and takes up every trench that then leads to no house.
pub fn Layout.cut(edit self, heads: [Junction]) -> Cut {
  var cut = Cut {}
  for head in heads { @lift_upstream(head, edit cut.lifted) }

  // If one of the branches fed another, its head may no longer be a fork.
  for head in heads {
    if @lift_downstream(head, edit cut.lifted) is some(new_head) { cut.heads.push(new_head) }
  }

  cut
}

fn Layout.lift_upstream(edit self, head: Junction, edit lifted: List<Trench>) {
  var at = head
  while @lift(at) is some(trench) {
    lifted.push(trench)
    at = trench.from
    if @has_house[at] or @outlet_count[at] > 0 { break }
  }
}

// Returns the first house or fork, or none if nothing is left of the branch.
fn Layout.lift_downstream(edit self, head: Junction, edit lifted: List<Trench>) -> Junction? {
  var at = head
  while not @has_house[at] and @outlet_count[at] < 2 {
    at = (try @exits[at].first_where(exit => @is_outlet(exit))).to
    lifted.push(@lift(at) else panic("an outlet feeds the junction that it leads to"))
  }

  at
}

pub fn Layout.undo(edit self, cut: Cut) {
  for trench in cut.lifted { @lay(trench) }
}

// Lays a trench that may enter a branch anywhere. The gas then flows the other way between there
// and the branch's old head.
pub fn Layout.graft(edit self, trench: Trench) {
  var next = trench
  while @lift(next.to) is some(upstream) {
    @lay(next)
    next = Trench { segment: upstream.segment, from: upstream.to, to: upstream.from }
  }

  @lay(next)
}
