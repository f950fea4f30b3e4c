part of scheme

spec fn are_nodes(nodes: Map<Str, Size>, programs: [Program]) -> Bool {
  (every name, node in nodes { node < programs.size and programs[node].name == name })
    and every node, program in programs { nodes.get(program.name) == node }
}

// `targets` has the position of each of these names.
spec fn are_targets(targets: [Size], names: [Text], programs: [Program]) -> Bool {
  targets.size == names.size
    and every k, target in targets { target < programs.size and programs[target].name == names[k] }
}

spec fn are_dependencies(needs: [List<Size>], programs: [Program]) -> Bool {
  needs.size == programs.size
    and every node, targets in needs { are_targets(targets, programs[node].counts, programs) }
}

proof fn counts_what_it_needs(programs: [Program], needs: [List<Size>], node: Int, target: Int) {
  require are_dependencies(needs, programs), 0 <= node < needs.size, needs[node].has(target)
  claim 0 <= target < programs.size and programs[node].counts.has(programs[target].name)
}

proof fn names_a_circle(programs: [Program], needs: [List<Size>], circle: Circle, names: [Text]) {
  require are_dependencies(needs, programs), circle.is_in(needs), names.size == circle.nodes.size
  require every at, name in names { name == programs[circle.nodes[at]].name }
  claim is_circle(names, programs)

  nodes = circle.nodes
  counts_what_it_needs(programs, needs, nodes[nodes.size - 1], nodes[0])
}

// Ranks would have to fall all the way round.
proof fn has_no_ranks(programs: [Program], needs: [List<Size>], circle: Circle, ranks: [Int]) {
  require are_dependencies(needs, programs), circle.is_in(needs)
  claim not are_ranked(programs, ranks)
}
