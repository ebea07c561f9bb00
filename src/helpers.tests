import random
import ./plan { Plan }
import ./survey { Junction, Segment, SegmentId, Status, Survey }
import ./town { Town }

// Builds a Survey from a sketch, such as "M=N, N-A 10, A#B 5", where = is the main, - is an open
// street and # is a forbidden one. The number is its metres of earth. A junction's name is one
// letter, a segment's is its two, and `houses` has a letter for each applicant.
pub fn sketch(streets: Str, houses: Str) -> Survey {
  var town = Town {}
  for street in streets.split(',') {
    (ends, metres) = street.trim().cut(' ')
    (from, to) = (ends[..1], ends[2..])
    status: Status = if ends[1] == '=' {
      :main
    } else if ends[1] == '#' {
      :forbidden
    } else {
      :open
    }

    town.add_street(from + to, from, to, metres else "1", status: status)
  }

  for index, junction in houses.bytes {
    town.add_applicant("house {index + 1}", "{Char(junction)}")
  }

  town.survey()
}

// Finds segments by their names, as in "NA AB".
pub fn ids(survey: Survey, names: Str) -> List<SegmentId> {
  names.words().map(name => {
    survey.segments.find_where(segment => segment.name == name) else panic("no such segment")
  })
}

const surfaces = ["earth", "gravel", "paver", "bitumen", "concrete"]

// Joins junctions at random, so it has parallel streets, streets that loop, islands, several mains
// and shared addresses. The lengths are whole metres up to `longest`, so a small one gives ties.
pub fn random_town(
  seed: u64,
  junction_count: Size,
  segment_count: Size,
  house_count: Size,
  longest: Size,
) -> Survey {
  var rng = random.new(seed), town = Town {}
  for id in 0..segment_count {
    kind = rng.below(16)
    status: Status = if id == 0 or kind == 0 {
      :main
    } else if kind < 3 {
      :forbidden
    } else {
      :open
    }

    (from, to) = ("J{rng.below(junction_count)}", "J{rng.below(junction_count)}")
    town.add_street("S{id}", from, to, 1 + rng.below(longest), surfaces[rng.below(5)], status)
  }

  for id in 0..house_count { town.add_applicant("H{id}", "J{rng.below(junction_count)}") }
  town.survey()
}

// Square blocks of similar streets, with the main at one corner. Many routes cost nearly the same,
// so there's far more to reroute than in a random town.
pub fn random_grid(seed: u64, side: Size, house_count: Size) -> Survey {
  var rng = random.new(seed), town = Town {}
  town.add_main("main", "M", "J0")
  for at in 0..side * side {
    if (at + 1) % side > 0 {
      town.add_street("E{at}", "J{at}", "J{at + 1}", 20 + rng.below(20))
    }

    if at >= side {
      town.add_street("N{at}", "J{at}", "J{at - side}", 20 + rng.below(20))
    }
  }

  for id in 0..house_count { town.add_applicant("H{id}", "J{rng.below(side * side)}") }
  town.survey()
}

// The reverse of `ids`, in alphabetical order.
pub fn names(survey: Survey, segments: [SegmentId]) -> Text {
  segments.map(id => survey.segments[id].name).sorted().join(" ")
}

pub fn junctions(survey: Survey, letters: Str) -> List<Junction> {
  letters.bytes.map(letter => {
    survey.junctions.find("{Char(letter)}") else panic("no such junction")
  })
}

// Tries every set of open segments, and returns the least that one costs, in paise, if it gets gas
// to as many houses as all of them together would.
pub fn least_possible_cost(survey: Survey) -> Int {
  open = survey.segments.filter(segment => segment.status is :open)
  reachable = houses_with_gas(survey, open)
  var least = Int.max_value()
  for bits in 0..1 << open.size {
    var chosen = List<Segment>()
    for index, segment in open {
      if ((bits >> index) & 1) == 1 { chosen.push(segment) }
    }

    cost = chosen.sum(segment => segment.price.units)
    if cost < least and houses_with_gas(survey, chosen) == reachable { least = cost }
  }

  least
}

pub fn houses_with_gas(survey: Survey, dug: [Segment]) -> Int {
  var has_gas = survey.on_main
  while dug.first_where(segment => has_gas[segment.from] != has_gas[segment.to]) is some(segment) {
    has_gas[segment.from] = true
    has_gas[segment.to] = true
  }

  survey.applicants.count(applicant => has_gas[applicant.junction])
}

// The fewest open streets from `start` to each junction.
pub fn streets_from(survey: Survey, start: Junction, can_cross_main: Bool) -> Map<Junction, Int> {
  var counts = Map.of_pairs([(start, 0)])
  for count in 0..survey.junctions.size {
    for segment in survey.segments {
      for (from, to) in [(segment.from, segment.to), (segment.to, segment.from)] {
        if survey.on_main[from] and not can_cross_main { continue }
        is_way_on = segment.status is :open and counts.get(from) == count
        if is_way_on and not counts.has(to) { counts[to] = count + 1 }
      }
    }
  }

  counts
}

// A town whose open streets form a tree, with few lengths, so that many choices of them tie.
pub fn random_tree(seed: u64, segment_count: Size, house_count: Size, longest: Size) -> Survey {
  var rng = random.new(seed), town = Town {}
  town.add_main("main", "J0", "J1")
  for end in 2..segment_count + 2 {
    town.add_street("S{end}", "J{rng.below(end)}", "J{end}", 1 + rng.below(longest))
  }

  for id in 0..house_count {
    town.add_applicant("H{id}", "J{rng.below(segment_count + 3)}")
  }

  town.survey()
}

// The same town, with the applicants at these positions promised.
pub fn with_promises(survey: Survey, positions: [u8]) -> Survey {
  var applicants = survey.applicants
  for at in positions { applicants[Int(at) % applicants.size].is_promised = true }
  Survey.new(survey.junctions, survey.segments, applicants)
}

// Tries every set of the plan's remaining trenches, and returns which junctions have gas after the
// one that the rules for a phase prefer. It's none if no set that's affordable keeps the promises.
pub fn model_phase(plan: Plan, had_gas: [Bool], paise: Int) -> List<Bool>? {
  remaining = plan.trenches.filter(trench => not had_gas[trench.to])
  promised = plan.survey.applicants.filter(
    applicant => applicant.is_promised and not plan.unconnected.has(applicant)
  )
  var best: List<Bool>? = none, best_rank = (Int.min_value(), 0, List<Bool>())
  for bits in 0..1 << remaining.size {
    var has_gas = copy had_gas, cost = 0
    for index, trench in remaining {
      if ((bits >> index) & 1) == 0 { continue }
      has_gas[trench.to] = true
      cost += plan.survey.segments[trench.segment].price.units
    }

    if cost > paise or remaining.any(trench => has_gas[trench.to] and not has_gas[trench.from]) {
      continue
    }

    if promised.any(applicant => not has_gas[applicant.junction]) { continue }
    is_connected = plan.survey.applicants.map(applicant => has_gas[applicant.junction])
    rank = (is_connected.count(is_so => is_so), -cost, is_connected)
    if rank > best_rank {
      best = has_gas
      best_rank = rank
    }
  }

  best
}
