import random
import ./design { Design }
import ./helpers { houses_with_gas, ids, names, random_grid, random_town, sketch, streets_from }
import ./survey { Segment, Survey }
import ./town { Town }

fn improved(streets: Str, houses: Str, dug: Str) -> Text {
  survey = sketch(streets, houses)
  names(survey, improve(Plan.of(survey, ids(survey, dug))))
}

test "the first applicant's trench goes, once a later one passes nearby" {
  expect improved("M=N, N-A 10, N-X 8, X-A 3, X-B 3", "AB", "NA XA XB") == "NX XA XB"
}

test "a whole branch is fed from its other end" {
  expect improved(
    "M=N, N-A 10, A-B 2, B-C 2, C-D 2, D-E 2, E-F 2, M-F 9",
    "ABCDEF",
    "NA AB BC CD DE EF",
  ) == "AB BC CD DE EF MF"
}

test "houses on different taps come to share one trench" {
  expect improved("M=N, M-A 10, N-B 10, N-X 6, X-A 6, X-B 6", "AB", "MA NB") == "NX XA XB"
}

test "a fork is moved, which no change to one branch could do" {
  streets = "M=N, N-X 6, X-A 6, X-B 6, X-C 6, N-Y 5, Y-A 6, Y-B 6, Y-C 6"
  expect improved(streets, "ABC", "NX XA XB XC") == "NY YA YB YC"
}

// Four would dig 39 m in place of 40, but three would dig 31 in place of 30.
test "four houses share a trench that wouldn't pay for any three" {
  streets = "M=N, N-A 10, N-B 10, N-C 10, N-D 10, N-X 7, X-A 8, X-B 8, X-C 8, X-D 8"
  expect improved(streets, "ABC", "NA NB NC") == "NA NB NC"
  expect improved(streets, "ABCD", "NA NB NC ND") == "NX XA XB XC XD"
}

// By way of N, the houses at P, Q and R could fill the group of each of the other four.
test "neighbors across the main don't hide a saving on this side of it" {
  lanes = "M=N, N-P 1, N-Q 1, N-R 1, N-A 10, N-B 10, N-C 10, N-D 10"
  shared = "N-X 7, X-E 4, E-A 4, X-F 4, F-B 4, X-G 4, G-C 4, X-H 4, H-D 4"
  expect improved("{lanes}, {shared}", "ABCDPQR", "NA NB NC ND NP NQ NR")
    == "EA FB GC HD NP NQ NR NX XE XF XG XH"
}

// The 49 m would beat the 50, so this is one way that the plan misses the cheapest.
test "no more than four branches are removed together" {
  direct = "M=N, N-A 10, N-B 10, N-C 10, N-D 10, N-E 10"
  shared = "N-X 4, X-A 9, X-B 9, X-C 9, X-D 9, X-E 9"
  expect improved("{direct}, {shared}", "ABCDE", "NA NB NC ND NE") == "NA NB NC ND NE"
}

// Each pair of houses has a fork, and a trunk could run through the forks to the main. At first
// the houses share no trench, and only the last pair gains by the trunk. That brings it near the
// pair before, and so on.
fn pairs_along_trunk(pair_count: Size) -> Town {
  var town = Town {}
  town.add_main("main", "M", "F{pair_count}")
  for pair in 0..pair_count {
    town.add_street("trunk {pair}", "F{pair}", "F{pair + 1}", 7)
    for house in ["A{pair}", "B{pair}"] {
      town.add_street("direct {house}", "M", house, 10)
      town.add_street("arm {house}", "F{pair}", house, 6)
      town.add_house(house)
    }
  }

  town
}

test "a saving that opens up another is followed to the end of the chain" {
  design = Design.of(pairs_along_trunk(40).survey())
  expect design.old_plan.cost == 40 * (10 + 10) * 450
  expect design.new_plan.cost == 40 * (7 + 6 + 6) * 450
}

// Lists the streets as they are, from the other end, or shuffled.
fn in_any_order(take town: Town, edit rng: random.Rng) -> Survey {
  match rng.below(3) {
    0 => {}
    1 => town.street_rows.reverse()
    else => rng.shuffle(edit town.street_rows)
  }

  town.survey()
}

// Each plot is cheaper to reach by a back lane than by the road, but only once the lane's trench
// has come as far as the next plot. That may start from either end. A plot has one house on the
// road, or a few that are each up a short drive.
fn road_with_back_lane(plot_count: Size, edit rng: random.Rng) -> Town {
  (drive_count, is_split) = (rng.below(5), rng.below(2) == 0)
  var town = Town {}
  town.add_street("main", "H0", "B0", 14, status: :main)
  for plot in 1..=plot_count {
    if is_split {
      town.add_street("near {plot}", "H{plot - 1}", "K{plot}", 5, "paver")
      town.add_street("far {plot}", "K{plot}", "H{plot}", 5, "paver")
    } else {
      town.add_street("road {plot}", "H{plot - 1}", "H{plot}", 10, "paver")
    }

    lane_metres = if plot == 1 { 12 } else { 10 }
    town.add_street("lane {plot}", "B{plot - 1}", "B{plot}", lane_metres, "gravel")
    town.add_street("side {plot}", "B{plot}", "H{plot}", 14)
    if drive_count == 0 { town.add_house("H{plot}") }
    for drive in 0..drive_count {
      town.add_street("drive {plot} {drive}", "H{plot}", "E{plot} {drive}", 3)
      town.add_house("E{plot} {drive}")
    }
  }

  if rng.below(2) == 0 {
    town.add_main("far main", "X", "Y")
    town.add_street("far tap", "Y", "B{plot_count}", 40)
    town.add_house("B{plot_count}")
  } else {
    town.add_house("B1")
  }

  town
}

// Every pass tries every branch, so a pass for each saving would take minutes in a large town.
test "a chain of savings takes a pass or two, however its rows are listed" (seed: u64) {
  var rng = random.new(seed)
  town = if rng.below(4) == 0 { pairs_along_trunk(30) } else { road_with_back_lane(30, edit rng) }
  survey = in_any_order(town, edit rng)
  old_plan = Design.of(survey).old_plan
  var layout = Layout.of(survey, old_plan.trenches), pass_count = 0
  for size in [1, group_size] {
    while reroute_each_branch(edit layout, size) { pass_count += 1 }
  }

  expect 1 <= pass_count <= 2

  // Each link of the chain saves at least a metre of earth.
  expect Plan.of(survey, layout.dug()).cost <= old_plan.cost - 28 * 450
}

test "a branch is tried whether its junction is named first or last" {
  streets = each("A-N 10, M=N, N-X 3, X-A 3", "M=N, N-X 3, X-A 3, A-N 10")
  expect improved(streets, "A", "AN") == "NX XA"
}

test "rerouting a finished plan again changes nothing" (seed: u64) {
  survey = random_grid(seed, side: 14, house_count: 50)
  plan = Design.of(survey).new_plan
  expect improve(plan).sorted() == plan.trenches.map(trench => trench.segment).sorted()
}

// Takes up the trenches that lead to no house, one at a time.
fn without_dead_ends(survey: Survey, take dug: List<Segment>) -> List<Segment> {
  while dug.find_where(segment => [segment.from, segment.to].any(end => {
    not survey.on_main[end]
      and not survey.applicants.any(applicant => applicant.junction == end)
      and dug.count(other => other.from == end or other.to == end) == 1
  })) is some(at) {
    dug.remove(at)
  }

  dug
}

// What it costs to get gas to each junction, in paise, if the trenches that are kept are free.
fn costs_to_reach(survey: Survey, kept: [Segment]) -> List<Int?> {
  var costs: List<Int?> = survey.on_main.map(is_on_main => if is_on_main { 0 } else { none })
  open = survey.segments.filter(segment => segment.status is :open)
  prices = open.map(segment => if kept.has(segment) { 0 } else { segment.price.units })
  loop {
    before = costs
    for at, segment in open {
      for (from, to) in [(segment.from, segment.to), (segment.to, segment.from)] {
        cost = (costs[from] else continue) + prices[at]
        costs[to] = min(cost, costs[to] else cost)
      }
    }

    if costs == before { return costs }
  }
}

// This uses none of the search's own code.
test "no branch of a finished plan has a cheaper connection" (seed: u64) {
  survey = random_town(seed, junction_count: 30, segment_count: 55, house_count: 14, longest: 99)
  plan = Design.of(survey).new_plan
  dug = plan.trenches.map(trench => survey.segments[trench.segment])
  for removed in dug {
    kept = without_dead_ends(survey, dug.filter(segment => segment != removed))
    saved = plan.cost.units - kept.sum(segment => segment.price.units)
    costs = costs_to_reach(survey, kept)
    expect survey.applicants.filter_map(applicant => costs[applicant.junction]).max() == saved
  }
}

// Lanes of houses that leave the main at one junction, with empty back streets that may join them.
fn lanes_from_one_tap(edit rng: random.Rng) -> Survey {
  var town = Town {}
  town.add_main("main", "M", "N")
  town.add_street("back", "N", "H", 3 + rng.below(5))
  for lane in ["A", "B", "C"][..if rng.below(4) == 0 { 3 } else { 2 }] {
    town.add_street(lane, "N", "{lane}0", 9 + rng.below(3))
    town.add_street("{lane} back", "H", lane, 3 + rng.below(2))
    town.add_street("{lane} link", lane, "{lane}0", 3 + rng.below(2))
    for at in 0..3 + rng.below(3) {
      town.add_house("{lane}{at}")
      if at > 0 {
        town.add_street("{lane}{at}", "{lane}{at - 1}", "{lane}{at}", 1)
      }
    }
  }

  in_any_order(town, edit rng)
}

// Tries every set of the spare segments that costs less than the limit, in paise.
fn can_connect(survey: Survey, count: Int, dug: [Segment], spare: [Segment], limit: Int) -> Bool {
  for at, segment in spare {
    left = limit - segment.price.units
    if left > 0 and can_connect(survey, count, dug + [segment], spare[at + 1..], left) {
      return true
    }
  }

  houses_with_gas(survey, dug) == count
}

fn has_cheaper_connection(plan: Plan, heads: [Junction]) -> Bool {
  survey = plan.survey
  uncut = plan.trenches.filter(trench => not heads.has(trench.to))
  kept = without_dead_ends(survey, uncut.map(trench => survey.segments[trench.segment]))
  spare = survey.segments.filter(segment => segment.status is :open and not kept.has(segment))
  saved = plan.cost.units - kept.sum(segment => segment.price.units)
  can_connect(survey, survey.applicants.size - plan.unconnected.size, kept, spare, saved)
}

// Every way to choose a branch's three nearest neighbors, or as many as it has, along with itself.
fn nearest_groups(survey: Survey, heads: [Junction], start: Junction) -> List<List<Junction>> {
  counts = streets_from(survey, start, can_cross_main: true)
  near = heads.filter(head => counts.has(head)).sorted_by(head => counts[head])
  var groups: List<List<Junction>> = [[]]
  for nearest in near.first_items(4) {
    tied = near.filter(head => counts[head] == counts[nearest])
    groups =
      groups.flat_map(group => tied.filter(head => not group.has(head)).map(head => group + [head]))
  }

  groups
}

// This is rule 10 in NOTES.md, as it's worded, with none of the search's own code.
test "no branch has a cheaper connection with its nearest neighbors, on any side of the main" (
  seed: u64,
) {
  var rng = random.new(seed)
  town = random_town(seed, junction_count: 10, segment_count: 14, house_count: 7, longest: 9)
  for survey in [town, lanes_from_one_tap(edit rng), lanes_from_one_tap(edit rng)] {
    plan = Design.of(survey).new_plan
    heads = plan.trenches.map(trench => trench.to).filter(end => {
      survey.applicants.any(applicant => applicant.junction == end)
        or plan.trenches.count(trench => trench.from == end) > 1
    })

    for head in heads {
      groups = nearest_groups(survey, heads, head)
      expect groups.any(group => not has_cheaper_connection(plan, group))
    }
  }
}

test "a forbidden short cut isn't taken" {
  expect improved("M=N, N-A 10, M#A 1", "A", "NA") == "NA"
}

test "a plan is left alone if another only costs the same" {
  expect improved("M=N, N-A 10, M-A 10", "A", "NA") == "NA"
  expect improved("M=N, N-A 10, M-A 10", "A", "MA") == "MA"
}

test "a plan with no trenches stays empty" { expect improved("M=N, N-A", "MZ", "") == "" }

test "prices near the largest that fit don't overflow" {
  streets = "M=N, N-A 100000000000000, A-B 1, B-C 1, M-C 99999999999999"
  expect improved(streets, "AC", "NA AB BC") == "AB BC MC"
}
