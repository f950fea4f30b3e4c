part of scheme

proof fn comes_after_its_needs(members: [Member], needs: [List<Size>], node: Int, target: Int) {
  require are_dependencies(needs, members), 0 <= node < needs.size, needs[node].has(target)
  claim 0 <= target < members.size and comes_after(members[node], members[target].name())
}

proof fn names_a_circle(members: [Member], needs: [List<Size>], circle: Circle, names: [Text]) {
  require are_dependencies(needs, members), circle.is_in(needs), names.size == circle.nodes.size
  require every at, name in names { name == members[circle.nodes[at]].name() }
  claim is_circle(names, members)

  nodes = circle.nodes
  comes_after_its_needs(members, needs, nodes[nodes.size - 1], nodes[0])
}

// Ranks would have to fall all the way round.
proof fn has_no_ranks(members: [Member], needs: [List<Size>], circle: Circle, ranks: [Int]) {
  require are_dependencies(needs, members), circle.is_in(needs)
  claim not are_ranked(members, ranks)
}

proof fn has_the_same_rates(placed: [Placed], members: [Member], nodes: [Size]) {
  require nodes.all_distinct(node => node), placed.size == nodes.size
  require every at, node in nodes { node < members.size and placed[at].member == members[node] }
  claim placed.sum(each => each.member.tax_rate().units) <= highest_rates(members)

  rates = members.map(member => member.tax_rate().units)
  some_are_at_most_all(nodes, rates)
}

pub proof fn follows_its_needs(scheme: Scheme, member: Member) {
  require has_member(scheme, member)
  claim is_after(scheme.order(), member.name(), member.needs(:program))
  claim is_after(scheme.order(), member.name(), member.needs(:tax))
}
