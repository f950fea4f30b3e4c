// An agency's programs, checked and put in order once, for use with any household.
import graph
import ./money { Amount, max_cents }
import ./plan { Entry, Plan, counts_earlier_ones }
import ./program { Household, HouseholdError, Program, is_rule_for, rule_for }

pub type Scheme { placed: List<Placed> }
  // Each program comes after those that it counts, so none of them can be on a circle.
  claim every at, each in @placed { each.is_linked_to(@placed, at) }
  claim every each in @placed { counts_none_twice(each.program) }

// `counts` has the position in the scheme of each name in the program's `counts`.
type Placed { program: Program, counts: List<Size> }

spec fn Placed.is_linked_to(self, placed: [Placed], own_position: Int) -> Bool {
  @counts.size == @program.counts.size and every k, at in @counts {
    at < own_position
      and placed.get(at) is some(counted)
      and counted.program.name == @program.counts[k]
  }
}

spec fn counts_none_twice(program: Program) -> Bool { program.counts.all_distinct(name => name) }

pub data Link { program: Text, counts: Text }

pub type SchemeError =
  | duplicate_name(Text)
  | unknown_program(Link)
  // This could mean once or twice, or be a slip for another program's name.
  | counted_twice(Link)
  // Each program counts the next, and the last counts the first.
  | circle(List<Text>)

SchemeError is Shown {
  fn text(self) -> Text {
    match self {
      :duplicate_name(name) => "two programs are named {name}"
      :unknown_program(link) => "{link.program} counts {link.counts}, which isn't a program"
      :counted_twice(link) => "{link.program} counts {link.counts} twice"
      :circle(names) => "these programs count each other in a circle: {names.join(", ")}"
    }
  }
}

pub fn Scheme.new(programs: [Program]) -> Scheme fails SchemeError {
  claim if succeeds {
    every program in programs { result.has(program) }
  }

  needs = dependencies(programs)
  order = needs.reverse_toposort() catch cycle {
    fail :circle(cycle.nodes.map(node => programs[node].name))
  }

  var placed = List<Placed>(), positions = Map<Str, Size>()
  for done, node in order {
    invariant placed.size == done
    invariant every at, each in placed { each.program == programs[order[at]] }
    invariant every name, at in positions { at < done and placed[at].program.name == name }

    program = programs[node]
    counts = program.counts.map(name => positions.get(name) else panic("it was ordered earlier"))
    positions[program.name] = placed.size
    placed.push(Placed { program, counts })
  }

  Scheme { placed }
}

spec fn Scheme.has(self, program: Program) -> Bool {
  any each in @placed { each.program == program }
}

// Has an edge from each program to each one that it counts.
fn dependencies(programs: [Program]) -> graph.Graph fails SchemeError {
  claim if succeeds { result.node_count == programs.size }
  claim if succeeds {
    every program in programs { counts_none_twice(program) }
  }

  var nodes = Map<Str, Int>()
  for node, program in programs {
    if nodes.has(program.name) { fail :duplicate_name(program.name) }
    nodes[program.name] = node
  }

  var edges = graph.Graph.new()
  for program in programs {
    var seen = Set<Str>()
    for name in program.counts {
      target =
        nodes.get(name) else fail :unknown_program(Link { program: program.name, counts: name })
      if seen.has(name) {
        fail :counted_twice(Link { program: program.name, counts: name })
      }

      seen.add(name)
      edges.add(target)
    }

    edges.end_node()
  }

  edges
}

// The programs' names in the order that they're worked out.
pub fn Scheme.order(self) -> List<Text> { @placed.map(each => each.program.name) }

pub fn plan_for(scheme: Scheme, household: Household) -> Plan fails HouseholdError {
  claim succeeds == scheme.accepts(household)
  claim if succeeds { is_plan_for(result, scheme, household) }

  if household.size() == 0 { fail :nobody }

  var entries = List<Entry>(), all_benefits: Amount = 0
  for done, each in scheme.placed {
    invariant entries.size == done
    invariant every at, entry in entries { scheme.placed[at].comes_to(entry, household) }
    invariant every at in 0..done { scheme.placed[at].program.suits(household) }
    invariant all_benefits.units == full_amounts(scheme.placed[..done], household)
    invariant all_benefits.units == entries.sum(entry => entry.rule.amount.units)

    rule = rule_for(each.program, household)
    proof full_amounts_only_grow(scheme.placed, done + 1, household)
    all_benefits = Amount.of(all_benefits + rule.amount) else fail :benefits_too_large
    entries.push(Entry { name: each.program.name, counts: each.counts, rule })
  }

  Plan.new(household.other_income, entries)
}

pub spec fn Scheme.accepts(self, household: Household) -> Bool {
  household.adults + household.children > 0
    and (every each in @placed { each.program.suits(household) })
    and full_amounts(@placed, household) <= max_cents
}

spec fn full_amounts(placed: [Placed], household: Household) -> Int {
  placed.sum(each => each.program.amount.cents_for(household))
}

// The plan has the scheme's programs, in its order, with their figures for this household.
pub spec fn is_plan_for(plan: Plan, scheme: Scheme, household: Household) -> Bool {
  plan.other_income == household.other_income
    and plan.entries.size == scheme.placed.size
    and every at, entry in plan.entries { scheme.placed[at].comes_to(entry, household) }
}

spec fn Placed.comes_to(self, entry: Entry, household: Household) -> Bool {
  entry.name == @program.name
    and entry.counts == @counts
    and is_rule_for(entry.rule, @program, household)
}

proof fn full_amounts_only_grow(placed: [Placed], count: Int, household: Household) {
  require 0 <= count <= placed.size
  claim full_amounts(placed[..count], household) <= full_amounts(placed, household)
}
