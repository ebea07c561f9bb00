// Chooses which of a plan's trenches some money should dig. It's a knapsack on a tree: working in
// towards the main, it keeps each branch's best way to connect each number of applicants.
import bitset { BitSet }
import ./old_module { Rupees }
import ./plan { Plan }
import ./survey { Junction }

// Some applicants, and the cost of the trenches that lead to them. An *address* is a junction where
// applicants are waiting, and addresses are numbered in the order of their earliest applicants.
type Choice { applicant_count: Size = 0, cost: Rupees = 0, addresses: BitSet = BitSet.new() }

// A branch's best choice for each number of applicants that the money can connect, fewest first.
// So the first is to dig nothing.
type Choices = List<Choice>

// Returns the junctions to bring gas to next. They connect the most applicants that the money can,
// for the least, and a tie goes to the earliest applicant whom only one of the choices connects.
pub fn junctions_to_feed(plan: Plan, has_gas: [Bool], money: Rupees) -> Set<Junction> {
  var waiting_at = Map<Junction, Int>()  // Its order numbers the addresses.
  for applicant in plan.survey.applicants {
    if not has_gas[applicant.junction] { waiting_at.increment(applicant.junction) }
  }

  addresses = waiting_at.keys()
  var houses = List.filled(has_gas.size, Choice {})
  for address, junction in addresses {
    houses[junction] = Choice {
      applicant_count: waiting_at[junction],
      addresses: BitSet.of([address]),
    }
  }

  nothing: Choices = [Choice {}]
  var beyond = List.filled(has_gas.size, nothing), in_all = nothing
  for trench in reverse plan.trenches {
    if has_gas[trench.to] { continue }
    step = Choice { ..houses[trench.to], cost: plan.survey.segments[trench.segment].price }
    branch = by_way_of(step, replace(edit beyond[trench.to], []), money)
    edit siblings = if has_gas[trench.from] { in_all } else { beyond[trench.from] }
    siblings = if siblings.size == 1 { branch } else { combined(siblings, branch, money) }
  }

  best = in_all[in_all.size - 1]
  var fed = Set.of(best.addresses.list().map(address => addresses[address]))
  for trench in reverse plan.trenches {
    if fed.has(trench.to) and not has_gas[trench.from] { fed.add(trench.from) }
  }

  fed
}

// The choices for a branch, from its first trench with the houses at its end, and those beyond.
fn by_way_of(step: Choice, take beyond: Choices, money: Rupees) -> Choices {
  for edit choice in beyond { choice.add(step) }
  beyond.retain(choice => choice.applicant_count > 0 and choice.cost <= money)
  beyond.insert(0, Choice {})
  beyond
}

// The choices for two branches together. They share no trench and no applicant, so the best choice
// for both is made of a best choice for each, even when it's best by the rule for ties.
fn combined(left: Choices, right: Choices, money: Rupees) -> Choices {
  most = left[left.size - 1].applicant_count + right[right.size - 1].applicant_count
  var best = List<Choice?>.filled(most + 1, none)
  for one in left {
    for other in right {
      cost = one.cost + other.cost
      edit rival = best[one.applicant_count + other.applicant_count]
      if cost > (rival?.cost else money) { continue }

      var both = one
      both.add(other)
      if rival is some(held) and not both.beats(held) { continue }
      rival = both
    }
  }

  var choices = Choices()
  for choice in take best {
    if choice is some(found) { choices.push(found) }
  }

  choices
}

fn Choice.add(edit self, other: Choice) {
  @applicant_count += other.applicant_count
  @cost += other.cost
  @addresses.add_all(other.addresses)
}

// Compares two choices that connect equally many.
fn Choice.beats(self, other: Choice) -> Bool {
  if @cost != other.cost { return @cost < other.cost }
  var in_only_one = @addresses
  in_only_one.toggle_all(other.addresses)
  in_only_one.first_from(0) is some(earliest) and @addresses.has(earliest)
}
