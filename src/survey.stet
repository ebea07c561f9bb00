// What the team knows of a neighborhood: its streets, its existing main and who has applied.
import graph
import ./old_module { Length, Price }

pub type Junction = Size   // A position in a Survey's `junctions`.
pub type SegmentId = Size  // A position in a Survey's `segments`.

// A segment with the status `main` already has a gas main, which can be tapped at either end.
pub type Status = open | forbidden | main

pub data Segment {
  name: Text,
  from: Junction,
  to: Junction,
  length: Length,
  surface: Text,
  price: Price,
  status: Status,
}

pub fn Segment.touches(self, junction: Junction) -> Bool { junction == @from or junction == @to }

pub fn Segment.other_end(self, end: Junction) -> Junction {
  if end == @from { @to } else { @from }
}

pub data Applicant { name: Text, junction: Junction, is_promised: Bool = false }

pub type Survey {
  pub readonly junctions: List<Text>,
  pub readonly segments: List<Segment>,
  pub readonly applicants: List<Applicant>,  // In the order that they applied.
  pub readonly on_main: List<Bool>,          // For each junction.
}
  claim every segment in @segments {
    segment.from < @junctions.size and segment.to < @junctions.size
  }
  claim every applicant in @applicants { applicant.junction < @junctions.size }
  claim @on_main.size == @junctions.size
  claim every junction in 0..@junctions.size {
    @on_main[junction] == any segment in @segments {
      segment.status is :main and (segment.from == junction or segment.to == junction)
    }
  }

pub fn Survey.new(
  take junctions: List<Text>,
  take segments: List<Segment>,
  take applicants: List<Applicant>,
) -> Survey {
  require segments.all(segment => segment.from < junctions.size and segment.to < junctions.size)
  require applicants.all(applicant => applicant.junction < junctions.size)

  var on_main = List.filled(junctions.size, false)
  for segment in segments {
    if segment.status is :main {
      on_main[segment.from] = true
      on_main[segment.to] = true
    }
  }

  Survey { junctions, segments, applicants, on_main }
}

// Lists, for each junction, the chosen segments that meet there.
pub fn Survey.exits(self, is_chosen: fn(SegmentId) -> Bool) -> List<List<SegmentId>> {
  var exits = List.filled(@junctions.size, List<SegmentId>())
  for id, segment in @segments {
    if not is_chosen(id) { continue }
    exits[segment.from].push(id)
    exits[segment.to].push(id)
  }

  exits
}

// Says, for each junction, whether usable segments lead there from the main.
pub fn Survey.reachable_by(self, can_use: fn(Status) -> Bool) -> List<Bool> {
  exits = @exits(id => can_use(@segments[id].status))
  streets = graph.Graph.filled_by(@junctions.size, (edit streets, junction) => {
    for id in exits[junction] { streets.add(@segments[id].other_end(junction)) }
  })

  streets.descendants(@on_main)
}
