// An agency's programs, checked and put in order once, for use with any household.
part proofs/scheme

import ./money { Amount, max_cents }
import ./order { Circle, order_of }
import ./plan { Entry, Plan }
import ./program { Household, HouseholdError, Program, is_fault_of, is_rule_for, rule_for }

pub type Scheme { placed: List<Placed> }
  // Each program comes after those that it counts, so none of them can be on a circle.
  claim every at, each in @placed { each.is_linked_to(@placed, at) }
  claim every each in @placed { counts_none_twice(each.program) }
  claim @placed.all_distinct(each => each.program.name)

// `counts` has the position in the scheme of each name in the program's `counts`.
type Placed { program: Program, counts: List<Size> }

spec fn Placed.is_linked_to(self, placed: [Placed], own_position: Int) -> Bool {
  @counts.size == @program.counts.size and every k, at in @counts {
    at < own_position
      and placed.get(at) is some(counted)
      and counted.program.name == @program.counts[k]
  }
}

spec fn counts_none_twice(program: Program) -> Bool { program.counts.all_distinct(name => name) }

pub data Link { program: Text, counts: Text }

pub type SchemeError =
  | duplicate_name(Text)
  | unknown_program(Link)
  // This could mean once or twice, or be a slip for another program's name.
  | counted_twice(Link)
  // Each program counts the next, and the last counts the first.
  | circle(List<Text>)

SchemeError is Shown {
  fn text(self) -> Text {
    match self {
      :duplicate_name(name) => "two programs are named {name}"
      :unknown_program(link) => "{link.program} counts {link.counts}, which isn't a program"
      :counted_twice(link) => "{link.program} counts {link.counts} twice"
      :circle(names) => "these programs count each other in a circle: {names.join(", ")}"
    }
  }
}

pub fn Scheme.new(programs: [Program]) -> Scheme fails SchemeError {
  claim terminates

  // The scheme has just these programs.
  claim if succeeds {
    (every program in programs { result.has(program) })
      and every each in result.placed { programs.has(each.program) }
  }

  // Programs with clear names are accepted if there's any order that they could be worked out in.
  claim if succeeds { have_clear_names(programs) }
  claim every ranks: List<Int> {
    if have_clear_names(programs) and are_ranked(programs, ranks) { succeeds }
  }

  // What a refusal says is so.
  claim if fails problem { is_true_of(problem, programs) }

  needs = dependencies(programs)
  order = order_of(needs) catch circle {
    names = circle.nodes.map(node => programs[node].name)
    proof names_a_circle(programs, needs, circle, names)
    prove every ranks: List<Int> { not are_ranked(programs, ranks) } by {
      has_no_ranks(programs, needs, circle, ranks)
    }

    fail :circle(names)
  }

  var placed = List<Placed>()
  for done, node in order.nodes {
    invariant placed.size == done
    invariant every at, each in placed {
      each.program == programs[order.nodes[at]]
        and each.counts == needs[order.nodes[at]].map(target => order.positions[target])
    }

    counts = needs[node].map(target => order.positions[target])
    placed.push(Placed { program: programs[node], counts })
  }

  Scheme { placed }
}

spec fn Scheme.has(self, program: Program) -> Bool {
  any each in @placed { each.program == program }
}

// No two programs share a name, and each counts only programs that exist, and none twice.
spec fn have_clear_names(programs: [Program]) -> Bool {
  programs.all_distinct(program => program.name) and every program in programs {
    counts_none_twice(program) and every name in program.counts { has_name(programs, name) }
  }
}

spec fn has_name(programs: [Program], name: Str) -> Bool {
  any program in programs { program.name == name }
}

// Each program has a higher rank than those that it counts.
spec fn are_ranked(programs: [Program], ranks: [Int]) -> Bool {
  ranks.size == programs.size and every a, program in programs {
    every b, other in programs {
      if program.counts.has(other.name) { ranks[b] < ranks[a] }
    }
  }
}

spec fn is_true_of(problem: SchemeError, programs: [Program]) -> Bool {
  match problem {
    :duplicate_name(name) => any j in 0..programs.size {
      programs[j].name == name and has_name(programs[..j], name)
    }
    :unknown_program(link) =>
      is_link(programs, link.program, link.counts) and not has_name(programs, link.counts)
    :counted_twice(link) => any program in programs {
      program.name == link.program and any j in 0..program.counts.size {
        program.counts[j] == link.counts and program.counts[..j].has(link.counts)
      }
    }
    :circle(names) => is_circle(names, programs)
  }
}

spec fn is_circle(names: [Text], programs: [Program]) -> Bool {
  names.size > 0
    and is_link(programs, names[names.size - 1], names[0])
    and every at in 1..names.size { is_link(programs, names[at - 1], names[at]) }
}

spec fn is_link(programs: [Program], name: Str, counted: Str) -> Bool {
  any program in programs { program.name == name and program.counts.has(counted) }
}

// For each program, the positions of those that it counts.
fn dependencies(programs: [Program]) -> List<List<Size>> fails SchemeError {
  claim succeeds == have_clear_names(programs)
  claim if succeeds { are_dependencies(result, programs) }
  claim if fails problem { is_true_of(problem, programs) }

  var nodes = Map<Str, Size>()
  for node, program in programs {
    invariant are_nodes(nodes, programs[..node])

    if nodes.has(program.name) { fail :duplicate_name(program.name) }
    nodes[program.name] = node
  }

  var needs = List<List<Size>>()
  for done, program in programs {
    invariant needs.size == done
    invariant every at, targets in needs { are_targets(targets, programs[at].counts, programs) }
    invariant every at in 0..done { counts_none_twice(programs[at]) }

    var targets = List<Size>(), seen = Set<Str>()
    for k, name in program.counts {
      invariant are_targets(targets, program.counts[..k], programs)
      invariant program.counts[..k].all_distinct(each => each)
      invariant every each: Text { seen.has(each) == program.counts[..k].has(each) }

      target =
        nodes.get(name) else fail :unknown_program(Link { program: program.name, counts: name })
      if seen.has(name) {
        fail :counted_twice(Link { program: program.name, counts: name })
      }

      seen.add(name)
      targets.push(target)
    }

    needs.push(targets)
  }

  needs
}

// The programs' names in the order that they're worked out.
pub fn Scheme.order(self) -> List<Text> { @placed.map(each => each.program.name) }

pub fn plan_for(scheme: Scheme, household: Household) -> Plan fails HouseholdError {
  claim succeeds == scheme.accepts(household)
  claim if succeeds {
    is_plan_for(result, scheme, household) and result.has_distinct_names()
  }

  claim if fails problem { is_true_refusal(problem, scheme, household) }

  if household.size() == 0 { fail :nobody }

  var entries = List<Entry>(), all_benefits: Amount = 0
  for done, each in scheme.placed {
    invariant entries.size == done
    invariant every at, entry in entries { scheme.placed[at].comes_to(entry, household) }
    invariant all_benefits.units == full_amounts(scheme.placed[..done], household)
    invariant all_benefits.units == entries.sum(entry => entry.rule.amount.units)

    rule = rule_for(each.program, household)
    all_benefits = Amount.of(all_benefits + rule.amount) else fail :benefits_too_large
    entries.push(Entry { name: each.program.name, counts: each.counts, rule })
  }

  Plan.new(household.other_income, entries)
}

pub spec fn Scheme.accepts(self, household: Household) -> Bool {
  household.adults + household.children > 0
    and (every each in @placed { each.program.suits(household) })
    and full_amounts(@placed, household) <= max_cents
}

pub spec fn is_true_refusal(problem: HouseholdError, scheme: Scheme, household: Household) -> Bool {
  match problem {
    :nobody => household.adults + household.children == 0
    :benefits_too_large => full_amounts(scheme.placed, household) > max_cents
    :benefits_too_large_with_tax => false
    :figure_too_large(_)
      | :withdrawals_out_of_order(_)
      | :thresholds_out_of_order(_) => any each in scheme.placed {
        is_fault_of(problem, each.program, household)
      }
  }
}

spec fn full_amounts(placed: [Placed], household: Household) -> Int {
  placed.sum(each => each.program.amount.cents_for(household))
}

// The plan has the scheme's programs, in its order, with their figures for this household.
pub spec fn is_plan_for(plan: Plan, scheme: Scheme, household: Household) -> Bool {
  plan.other_income == household.other_income
    and plan.entries.size == scheme.placed.size
    and every at, entry in plan.entries { scheme.placed[at].comes_to(entry, household) }
}

spec fn Placed.comes_to(self, entry: Entry, household: Household) -> Bool {
  entry.name == @program.name
    and entry.counts == @counts
    and is_rule_for(entry.rule, @program, household)
}
