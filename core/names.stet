// Checks the names in a scheme, and finds the members that they refer to.
import ./member { Member, has_name }
import ./rule { Role }
import ./scheme_error { Deduction, Link, SchemeError, is_true_of }

// For each member, the positions of those that it counts, and then of those that it deducts.
pub fn dependencies(members: [Member]) -> List<List<Size>> fails SchemeError {
  claim succeeds == have_clear_names(members)
  claim if succeeds { are_dependencies(result, members) }
  claim if fails problem { is_true_of(problem, members) }

  var nodes = Map<Str, Size>()
  for node, member in members {
    // The map has just the names so far, each with its position.
    invariant are_nodes(nodes, members[..node])

    name = member.name()
    if nodes.has(name) {
      fail if member is :tax(_) { :tax_name_taken(name) } else { :duplicate_name(name) }
    }

    nodes[name] = node
  }

  var needs = List<List<Size>>()
  for done, member in members {
    // All that the members so far need has been found.
    invariant needs.size == done
    invariant every at, targets in needs { are_needs(targets, members[at], members) }

    // None of them needs anything twice.
    invariant every at in 0..done { has_clear_needs(members[at], members) }

    counted = targets_of(member, :program, nodes, members)
    needs.push(counted + targets_of(member, :tax, nodes, members))
  }

  needs
}

// The positions of the programs that the member counts, or of the taxes that it deducts.
fn targets_of(member: Member, role: Role, nodes: Map<Str, Size>, members: [Member]) -> List<Size>
    fails SchemeError {
  spec names = member.needs(role)
  proved require are_nodes(nodes, members), members.has(member)
  claim succeeds == are_clear(names, role, members)
  claim if succeeds { are_targets(result, names, role, members) }
  claim if fails problem { is_true_of(problem, members) }

  var targets = List<Size>(), seen = Set<Str>()
  for k, name in member.needs(role) {
    invariant are_targets(targets, names[..k], role, members)
    invariant names[..k].all_distinct(each => each)
    invariant every each: Text { seen.has(each) == names[..k].has(each) }

    target = nodes.get(name) else fail unknown(member.name(), role, name)
    if members[target].role() != role { fail unknown(member.name(), role, name) }
    if seen.has(name) { fail repeated(member.name(), role, name) }

    seen.add(name)
    targets.push(target)
  }

  targets
}

fn unknown(owner: Str, role: Role, name: Str) -> SchemeError {
  match role {
    :program => :unknown_program(Link { program: owner, counts: name })
    :tax => :unknown_tax(Deduction { program: owner, deducts: name })
  }
}

fn repeated(owner: Str, role: Role, name: Str) -> SchemeError {
  match role {
    :program => :counted_twice(Link { program: owner, counts: name })
    :tax => :deducted_twice(Deduction { program: owner, deducts: name })
  }
}

// The claims are written in terms of these definitions.

// No two share a name, and each counts only programs and deducts only taxes, and none twice.
pub spec fn have_clear_names(members: [Member]) -> Bool {
  members.all_distinct(member => member.name())
    and every member in members { has_clear_needs(member, members) }
}

spec fn has_clear_needs(member: Member, members: [Member]) -> Bool {
  are_clear(member.needs(:program), :program, members)
    and are_clear(member.needs(:tax), :tax, members)
}

spec fn are_clear(names: [Text], role: Role, members: [Member]) -> Bool {
  names.all_distinct(name => name) and every name in names { has_name(members, role, name) }
}

pub spec fn are_dependencies(needs: [List<Size>], members: [Member]) -> Bool {
  needs.size == members.size
    and every node, targets in needs { are_needs(targets, members[node], members) }
}

spec fn are_needs(targets: [Size], member: Member, members: [Member]) -> Bool {
  targets.size == need_count(member) and every k, target in targets {
    target < members.size and is_need(members[target], member, k)
  }
}

pub spec fn need_count(member: Member) -> Int {
  member.needs(:program).size + member.needs(:tax).size
}

// `other` is at position `k` of the programs that the member counts and the taxes that it deducts.
pub spec fn is_need(other: Member, member: Member, k: Int) -> Bool {
  (counts, deducts) = (member.needs(:program), member.needs(:tax))
  0 <= k < need_count(member)
    and if k < counts.size {
      other is :program(_) and other.name() == counts[k]
    } else {
      other is :tax(_) and other.name() == deducts[k - counts.size]
    }
}

spec fn are_nodes(nodes: Map<Str, Size>, members: [Member]) -> Bool {
  (every name, node in nodes { node < members.size and members[node].name() == name })
    and every node, member in members { nodes.get(member.name()) == node }
}

// `targets` has the position of each of these names, and they all have this role.
spec fn are_targets(targets: [Size], names: [Text], role: Role, members: [Member]) -> Bool {
  targets.size == names.size and every k, target in targets {
    target < members.size and members[target].name() == names[k] and members[target].role() == role
  }
}
