import graph
import sim

test "the order is the one that graph finds, and there is a circle just if it finds one" (
  size: u8,
) {
  count = Size(size % 9)

  // Most of a node's needs have a lower rank, so that many draws have no circle.
  ranks = List.filled_by(count, _ => Sim.below(100))
  needs = ranks.map(rank => {
    List
      .filled_by(Sim.below(4), _ => Size(Sim.below(count)))
      .filter(target => ranks[target] < rank or Sim.below(6) == 0)
  })

  same = graph.Graph.of_lists(needs.map(targets => targets.map(target => Int(target))))
  expected = same.reverse_toposort() catch _ {
    // If there are several circles, either search may name any of them.
    order = order_of(needs) catch circle {
      nodes = circle.nodes
      expect not nodes.is_empty() and Set.of(nodes).size == nodes.size
      for at, node in nodes { expect needs[node].has(nodes[(at + 1) % nodes.size]) }
      return
    }

    panic("a circle was put in the order {order.nodes}")
  }

  expect order_of(needs).nodes == expected.map(node => Size(node))
}

test "a long chain takes no stack" {
  needs = List.filled_by(50_000, node => [Size(node + 1)].filter(next => next < 50_000))
  expect order_of(needs).nodes == List.filled_by(50_000, at => Size(49_999 - at))
}
