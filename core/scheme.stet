// An agency's programs and taxes, checked and put in order once, for use with any household.
part proofs/scheme

import ./household { Household }
import ./member { Member, all_members, comes_after, highest_rates, members_of }
import ./money { max_cents, max_tax_rate, max_taxed_benefits }
import ./names { are_dependencies, dependencies, have_clear_names, is_need, need_count }
import ./order { Circle, order_of }
import ./plan { most_entries, some_are_at_most_all }
import ./program { Program }
import ./rule { Role }
import ./scheme_error { SchemeError, is_circle, is_true_of }
import ./tax { Tax }

pub type Scheme { internal readonly placed: List<Placed> }
  claim @placed.size <= most_entries
  // Each member comes after those that it counts or deducts, so none of them can be on a circle.
  claim every at, each in @placed { each.is_linked_to(@placed, at) }
  claim every each in @placed { needs_none_twice(each.member) }
  claim @placed.all_distinct(each => each.member.name())
  claim @placed.sum(each => each.member.tax_rate().units) <= max_tax_rate

// `counts` has the position in the scheme of each program that the member counts, and then of each
// tax that it deducts.
internal data Placed { member: Member, counts: List<Size> }

pub fn Scheme.new(programs: [Program], taxes: [Tax] = []) -> Scheme fails SchemeError {
  spec all = all_members(programs, taxes)
  claim terminates

  // The scheme has just these programs and taxes.
  claim if succeeds {
    (every member in all { has_member(result, member) })
      and every each in result.placed { all.has(each.member) }
  }

  // Having too many comes before any other refusal. These claims write out 10_000 and 9000, so that
  // they check `most_entries` and `max_tax_rate` against the rules.
  claim if programs.size + taxes.size > 10_000 { fails :too_many_programs }

  // Otherwise, with clear names and low enough rates, they're accepted if there's any order that
  // they could be worked out in.
  claim if succeeds { have_clear_names(all) and highest_rates(all) <= 9000 }
  claim every ranks: List<Int> {
    if all.size <= 10_000
        and have_clear_names(all)
        and highest_rates(all) <= 9000
        and are_ranked(all, ranks) {
      succeeds
    }
  }

  // What a refusal says is so.
  claim if fails problem { is_true_of(problem, all) }

  if programs.size + taxes.size > most_entries { fail :too_many_programs }

  members = members_of(programs, taxes)
  needs = dependencies(members)
  check_rates(members)
  order = order_of(needs) catch circle {
    names = circle.nodes.map(node => copy members[node].name())
    proof names_a_circle(members, needs, circle, names)
    prove every ranks: List<Int> { not are_ranked(members, ranks) } by {
      has_no_ranks(members, needs, circle, ranks)
    }

    is_taxed = circle.nodes.any(node => members[node] is :tax(_))
    fail if is_taxed { :circle_with_tax(names) } else { :circle(names) }
  }

  var placed = List<Placed>()
  for done, node in order.nodes {
    invariant placed.size == done

    // Those placed so far refer to each other by their new positions.
    invariant every at, each in placed {
      each.member == members[order.nodes[at]]
        and each.counts == needs[order.nodes[at]].map(target => order.positions[target])
    }

    counts = needs[node].map(target => order.positions[target])
    placed.push(Placed { member: members[node], counts })
  }

  proof pigeonhole_in_range(order.nodes, node => node, 0, members.size)
  proof has_the_same_rates(placed, members, order.nodes)
  Scheme { placed }
}

// At 100% or more, a drop might never be recovered.
fn check_rates(members: [Member]) fails SchemeError {
  claim succeeds == (highest_rates(members) <= 9000)
  claim if fails problem { is_true_of(problem, members) }

  if members.sum(member => i128(member.tax_rate().units)) > max_tax_rate {
    charging = members.filter(member => member.tax_rate() > 0)
    fail :tax_rates_too_high(charging.map(member => copy member.name()))
  }
}

// The names of the programs and taxes, in the order that they're worked out.
pub fn Scheme.order(self) -> List<Text> { @placed.map(each => copy each.member.name()) }

// The claims are written in terms of these definitions.

spec fn Placed.is_linked_to(self, placed: [Placed], own_position: Int) -> Bool {
  @counts.size == need_count(@member) and every k, at in @counts {
    at < own_position and placed.get(at) is some(needed) and is_need(needed.member, @member, k)
  }
}

spec fn needs_none_twice(member: Member) -> Bool {
  member.needs(:program).all_distinct(name => name)
    and member.needs(:tax).all_distinct(name => name)
}

pub spec fn has_member(scheme: Scheme, member: Member) -> Bool {
  any each in scheme.placed { each.member == member }
}

// Each has a higher rank than those that it counts or deducts.
spec fn are_ranked(members: [Member], ranks: [Int]) -> Bool {
  ranks.size == members.size and every a, member in members {
    every b, other in members {
      if comes_after(member, other.name()) { ranks[b] < ranks[a] }
    }
  }
}

// The order has this name, and all of the others before it.
pub spec fn is_after(order: [Text], name: Str, others: [Text]) -> Bool {
  any at in 0..order.size {
    order[at] == name and every other in others { order[..at].has(other) }
  }
}

// The scheme's order, with just the programs or just the taxes.
pub spec fn order_of_role(scheme: Scheme, role: Role) -> [Text] {
  scheme.placed.filter(each => each.member.role() == role).map(each => copy each.member.name())
}

// The 100 is written out, so that this checks `most_people`.
pub spec fn Scheme.accepts(self, household: Household) -> Bool {
  0 < household.adults + household.children <= 100
    and (every each in @placed { each.member.suits(household) })
    and full_amounts(@placed, household)
      <= if has_tax(self) { max_taxed_benefits } else { max_cents }
}

pub spec fn has_tax(scheme: Scheme) -> Bool {
  any each in scheme.placed { each.member is :tax(_) }
}

pub spec fn full_amounts(placed: [Placed], household: Household) -> Int {
  placed.sum(each => each.member.full_amount(household))
}
