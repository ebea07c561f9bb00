import ./design { Design }
import ./helpers { random_town, streets_from }

test "a branch is grouped with its nearest neighbors, however far off they are" (seed: u64) {
  survey = random_town(seed, junction_count: 40, segment_count: 65, house_count: 6, longest: 99)
  layout = Layout.of(survey, Design.of(survey).old_plan.trenches)
  for start in 0..survey.junctions.size {
    if not layout.is_branch_head(start) { continue }
    counts = streets_from(survey, start, can_cross_main: false)
    to_all = counts.filter_map((at, count) => if layout.is_branch_head(at) { count } else { none })
    group = on_same_side(layout, start, 4)
    expect Set.of(group).size == group.size and group.all(head => layout.is_branch_head(head))
    expect group.map(head => counts[head]) == to_all.sorted().first_items(4)
  }
}

test "the neighbors across the main are the nearest of all, and are marked" (seed: u64) {
  survey = random_town(seed, junction_count: 40, segment_count: 65, house_count: 9, longest: 99)
  layout = Layout.of(survey, Design.of(survey).old_plan.trenches)
  for start, group in on_any_side(layout, 4) {
    if not layout.is_branch_head(start) { continue }
    counts = streets_from(survey, start, can_cross_main: true)
    to_all = counts.filter_map((at, count) => if layout.is_branch_head(at) { count } else { none })
    heads = group.map(near => near.head)
    expect Set.of(heads).size == heads.size and heads.all(head => layout.is_branch_head(head))
    expect heads.map(head => counts[head]) == to_all.sorted().first_items(4)

    on_this_side = streets_from(survey, start, can_cross_main: false)
    expect group.all(
      near => near.is_across_main or on_this_side.get(near.head) == counts[near.head]
    )
  }
}
