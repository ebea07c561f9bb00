// Says when each of a plan's trenches is dug. The search only proposes a phase, which becomes part
// of a Schedule by passing the checks here.
import ./budget { Budget }
import ./choose
import ./old_module { Rupees }
import ./phase_terms { budgets_up_to, cost_of_trenches_up_to, phase_of }
import ./plan { Flaw, Plan, Trench }
import ./promises
import ./survey { Applicant, Junction }

// Phases are numbered from 1, and the number after the last budget's stands for `later`.
pub type Phase = Size

// Claims use this too, so it has one of its own.
fn later_after(budgets: [Budget]) -> Phase {
  claim result == budgets.size + 1

  budgets.size + 1
}

pub type Schedule {
  pub readonly plan: read Plan,
  pub readonly budgets: List<Budget>,
  // For each junction, the phase of the trench that ends there, or 0 if none does.
  pub readonly phase_at: List<Phase>,
}
  claim gives_each_trench_a_phase(@plan, @phase_at, later_after(@budgets))
  claim every trench in @plan.trenches { @phase_at[trench.from] <= @phase_at[trench.to] }
  claim every at, trench in @plan.trenches {
    is_needed_in_phase(@plan, @phase_at, at + 1, trench.to)
  }
  claim every phase in 0..=@budgets.size {
    cost_of_trenches_up_to(@plan, @phase_at, phase) <= budgets_up_to(@budgets, phase)
  }
  claim every applicant in @plan.survey.applicants {
    if applicant.is_promised { @phase_at[applicant.junction] <= 1 }
  }

// The first budget can't pay for the promised applicants' trenches, so no Schedule keeps the rules.
pub data Shortfall { budget: Budget, needed: Rupees }

spec fn gives_each_trench_a_phase(plan: Plan, phase_at: [Phase], later: Int) -> Bool {
  phase_at.size == plan.survey.junctions.size and every junction, phase in phase_at {
    phase <= later and (phase > 0) == any trench in plan.trenches { trench.to == junction }
  }
}

// The junction has an applicant, or feeds a trench of its own phase among those from `first` on.
pub spec fn is_needed_in_phase(plan: Plan, phase_at: [Phase], first: Size, junction: Int) -> Bool {
  (any applicant in plan.survey.applicants { applicant.junction == junction })
    or any at in first..plan.trenches.size {
      plan.trenches[at].from == junction
        and phase_of(phase_at, plan.trenches[at].to) == phase_of(phase_at, junction)
    }
}

pub fn Schedule.of(plan: Plan, budgets: [Budget]) -> Schedule {
  from plan
  claim if succeeds { identical(result.plan, plan) and result.budgets == budgets }
  claim if fails Shortfall(shortfall) {
    budgets.first() == shortfall.budget
      and shortfall.budget.amount < shortfall.needed
      and shortfall.needed.units == promises.cost(plan)
  }

  match budgets {
    [] => Schedule.all_later(plan)
    [first] => Schedule.of(plan, []).with_first_budget(first)
    [.., last] => Schedule.of(plan, budgets[..budgets.size - 1]).with_budget(last)
  }
}

pub fn Schedule.later(self) -> Phase { later_after(@budgets) }

pub spec fn names_phase(cell: [u8], schedule: Schedule, phase: Int) -> Bool {
  cell == if phase < schedule.later() { signed_decimal(phase) } else { "later".bytes }
}

pub fn Schedule.name_of(self, phase: Phase) -> Text {
  claim if phase <= @later() { names_phase(result.bytes, self, phase) }

  if phase == @later() { "later" } else { "{phase}" }
}

pub fn Schedule.trenches_in(self, phase: Phase) -> List<Trench> {
  @plan.trenches.filter(trench => @phase_at[trench.to] == phase)
}

// The applicants whom a phase's trenches connect, in application order.
pub fn Schedule.applicants_in(self, phase: Phase) -> List<Applicant> {
  @plan.survey.applicants.filter(applicant => @phase_at[applicant.junction] == phase)
}

// Whether a junction has gas once all the budgets are spent.
pub fn Schedule.has_gas(self, junction: Junction) -> Bool {
  @plan.survey.on_main[junction] or 0 < @phase_at[junction] < @later()
}

// What remains, at the end of a phase, of its budget and the earlier ones.
pub fn Schedule.left_over(self, phase: Phase) -> Rupees {
  require phase <= @budgets.size
  claim result.units
    == budgets_up_to(@budgets, phase) - cost_of_trenches_up_to(@plan, @phase_at, phase)
  claim result >= 0

  balance(@plan, @budgets, @phase_at, phase)
}

fn balance(plan: Plan, budgets: [Budget], phase_at: [Phase], phase: Phase) -> Rupees {
  require phase <= budgets.size
  claim result.units
    == budgets_up_to(budgets, phase) - cost_of_trenches_up_to(plan, phase_at, phase)

  spent = price_of(plan, plan.trenches.filter(trench => phase_at[trench.to] <= phase))
  sanctioned: Rupees = budgets[..phase].sum(budget => budget.amount)
  sanctioned - spent
}

fn price_of(plan: Plan, trenches: [Trench]) -> Rupees {
  trenches.sum(trench => plan.survey.segments[trench.segment].price)
}

fn Schedule.all_later(plan: Plan) -> Schedule {
  from plan

  var phase_at = List<Phase>.filled(plan.survey.junctions.size, 0)
  for trench in plan.trenches { phase_at[trench.to] = later_after([]) }
  Schedule.checked(plan, [], phase_at)
}

// `after` has one more budget than `before`, and differs only in what was `later`.
spec fn adds_a_phase(before: Schedule, budget: Budget, after: Schedule) -> Bool {
  identical(after.plan, before.plan)
    and after.budgets == before.budgets + [budget]
    and every junction, phase in before.phase_at {
      phase == min(phase_of(after.phase_at, junction), before.later())
    }
}

// The first phase pays for the promised applicants' trenches before any others.
fn Schedule.with_first_budget(take self, budget: Budget) -> Schedule {
  claim if succeeds { adds_a_phase(self, budget, result) }

  promised = promises.trenches(@plan)
  needed = price_of(@plan, promised)
  if needed > budget.amount { fail Shortfall { budget, needed } }
  @with_budget(budget, dug_first: promised)
}

// Adds a phase that digs these trenches, and connects as many as it can with the rest of its money.
fn Schedule.with_budget(take self, budget: Budget, dug_first: [Trench] = []) -> Schedule {
  claim if succeeds { adds_a_phase(self, budget, result) }

  var fed = Set.of(dug_first.map(trench => trench.to))
  has_gas = List.filled_by(@phase_at.size, junction => @has_gas(junction) or fed.has(junction))
  money = @left_over(@budgets.size) + budget.amount - price_of(@plan, dug_first)
  fed.add_all(choose.junctions_to_feed(@plan, has_gas, money))
  @with_phase(budget, fed)
}

// What was `later` becomes the new phase, and the junctions that it doesn't feed are put off again.
fn Schedule.with_phase(take self, budget: Budget, fed: Set<Junction>) -> Schedule {
  from self
  claim if succeeds { adds_a_phase(self, budget, result) }

  phase_at: List<Phase> = List.filled_by(@phase_at.size, junction => {
    phase = @phase_at[junction]
    if phase == @later() and not fed.has(junction) { phase + 1 } else { phase }
  })

  Schedule.checked(@plan, @budgets + [budget], phase_at)
}

fn Schedule.checked(
  plan: Plan,
  take budgets: List<Budget>,
  take phase_at: List<Phase>,
) -> Schedule {
  from plan
  proved require gives_each_trench_a_phase(plan, phase_at, later_after(budgets))

  if plan.trenches.any(trench => phase_at[trench.from] > phase_at[trench.to]) {
    fail Flaw.phase_cut_off
  }

  if not has_no_dead_end(plan, phase_at) { fail Flaw.phase_dead_end }
  for phase in 0..later_after(budgets) {
    if balance(plan, budgets, phase_at, phase) < 0 { fail Flaw.overspent }
  }

  if plan.survey.applicants.any(
    applicant => applicant.is_promised and phase_at[applicant.junction] > 1
  ) {
    fail Flaw.broken_promise
  }

  Schedule { plan, budgets, phase_at }
}

// Whether each trench ends at an applicant, or feeds another trench of its own phase.
fn has_no_dead_end(plan: Plan, phase_at: [Phase]) -> Bool {
  claim if result {
    every at, trench in plan.trenches { is_needed_in_phase(plan, phase_at, at + 1, trench.to) }
  }

  var needs_gas = List.filled(phase_at.size, false)
  for applicant in plan.survey.applicants { needs_gas[applicant.junction] = true }
  for at, trench in reverse plan.trenches {
    invariant every junction in 0..needs_gas.size {
      if needs_gas[junction] { is_needed_in_phase(plan, phase_at, at, junction) }
    }

    if not needs_gas[trench.to] { return false }
    if phase_at[trench.from] == phase_at[trench.to] { needs_gas[trench.from] = true }
  }

  true
}
