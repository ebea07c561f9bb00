import ./helpers { ids, junctions, names, sketch }
import ./plan { Plan }

// The trenches fork at F, to the house at B and to those at D and E.
fn forked() -> Survey { sketch("M=N, N-A, A-F, F-B, F-C, C-D, D-E, M-E", "BDE") }

fn layout_of(survey: Survey, dug: Str = "NA AF FB FC CD DE") -> Layout {
  Layout.of(survey, Plan.of(survey, ids(survey, dug)).trenches)
}

test "a branch begins at each house and fork" {
  survey = forked()
  layout = layout_of(survey)
  expect junctions(survey, "MNAFBCDE").filter(junction => layout.is_branch_head(junction))
    == junctions(survey, "FBDE")
  expect layout.branch(junctions(survey, "F")[0]) == junctions(survey, "FBCDE")
}

test "a branch adjoins the next house or fork along each of its trenches" {
  survey = forked()
  (start, heads) = each(("F", "BD"), ("D", "EF"), ("E", "D"))
  expect layout_of(survey).adjoining_heads(junctions(survey, start)[0]) == junctions(survey, heads)
}

table Case        | cut: Str | lifted: Str      | heads: Str {
  one_branch      | "D"      | "CD FC"          | "D"
  trunk           | "F"      | "AF NA"          | "F"
  both_arms       | "BD"     | "AF CD FB FC NA" | "BD"
  trunk_and_arm   | "FB"     | "AF CD FB FC NA" | "DB"
  whole_fork      | "BFD"    | "AF CD FB FC NA" | "BD"
  house_and_after | "DE"     | "CD DE FC"       | "DE"
}

test "a cut takes up all that leads to no house, and can be undone" {
  case = each(Case.all)
  survey = forked()
  var layout = layout_of(survey)
  cut = layout.cut(junctions(survey, case.cut))
  expect names(survey, cut.lifted.map(trench => trench.segment)) == case.lifted
  expect cut.heads == junctions(survey, case.heads)

  layout.undo(cut)
  expect layout == layout_of(survey)
}

test "a branch that's grafted on by its tail is fed from there" {
  survey = forked()
  [m, d, e] = junctions(survey, "MDE") else panic("there are three")
  var layout = layout_of(survey)
  _ = layout.cut([d])
  layout.graft(Trench { segment: ids(survey, "ME")[0], from: m, to: e })
  expect layout.branch(e) == [e, d]
  expect layout == layout_of(survey, "NA AF FB DE ME")
}
