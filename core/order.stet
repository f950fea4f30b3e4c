// Orders numbered nodes so that each comes after those that it needs, by a depth-first search.
// `graph` has the same search, but doesn't claim that it only fails on a circle.

// `positions` has each node's position in `nodes`.
pub data Order { nodes: List<Size>, positions: List<Size> }

// Each node needs the next, and the last needs the first.
pub data Circle { nodes: List<Size> }

pub spec fn Order.is_for(self, needs: [List<Size>]) -> Bool {
  @positions.size == needs.size
    and (every at, node in @nodes { node < needs.size and @positions[node] == at })
    and (every node, at in @positions { at < @nodes.size and @nodes[at] == node })
    and every node, targets in needs {
      every target in targets {
        target < needs.size and @positions[target] < @positions[node]
      }
    }
}

pub spec fn Circle.is_in(self, needs: [List<Size>]) -> Bool {
  @nodes.size > 0 and is_path(@nodes, needs) and needs[@nodes[@nodes.size - 1]].has(@nodes[0])
}

spec fn is_path(nodes: [Size], needs: [List<Size>]) -> Bool {
  (every node in nodes { node < needs.size })
    and every at in 1..nodes.size { needs[nodes[at - 1]].has(nodes[at]) }
}

// A node that's open is on the search's path, at this depth. One that's placed has this position.
type Mark = unseen | open(Size) | placed(Size)

pub fn order_of(needs: [List<Size>]) -> Order fails Circle {
  proved require every targets in needs {
    every target in targets { target < needs.size }
  }

  claim if succeeds { result.is_for(needs) }
  claim if fails circle { circle.is_in(needs) }

  var marks = List.filled(needs.size, Mark.unseen), nodes = List<Size>(), path = List<Size>()

  // How many of each node's needs are known to be placed.
  var met = List.filled(needs.size, Size(0)), unseen: Size = needs.size
  for root in 0..needs.size {
    invariant path.is_empty()
      and are_marks(marks, needs, nodes, path)
      and are_met(met, needs, marks)
    invariant unseen == marks.count(mark => mark is :unseen)

    if marks[root] is not :unseen { continue }
    marks[root] = :open(0)
    path.push(root)
    unseen -= 1
    while path.last() is some(node) {
      invariant is_path(path, needs)
        and are_marks(marks, needs, nodes, path)
        and are_met(met, needs, marks)
      invariant every earlier in 0..=root { marks[earlier] is not :unseen }
      invariant unseen == marks.count(mark => mark is :unseen)
      decreases (unseen, path.size)

      met[node] = first_unplaced(needs[node], met[node], marks)
      if needs[node].get(met[node]) is some(target) {
        if marks[target] is :open(depth) { fail Circle { nodes: path[depth..] } }
        marks[target] = :open(path.size)
        path.push(target)
        unseen -= 1
      } else {
        marks[node] = :placed(nodes.size)
        nodes.push(node)
        _ = path.pop()
      }
    }
  }

  Order { nodes, positions: marks.map(mark => if mark is :placed(at) { at } else { 0 }) }
}

fn first_unplaced(targets: [Size], from: Size, marks: [Mark]) -> Size {
  proved require from <= targets.size, every target in targets { target < marks.size }
  claim from <= result <= targets.size
  claim every at in from..result { marks[targets[at]] is :placed(_) }
  claim result == targets.size or marks[targets[result]] is not :placed(_)

  for at in from..targets.size {
    if marks[targets[at]] is not :placed(_) { return at }
  }

  targets.size
}

spec fn are_marks(marks: [Mark], needs: [List<Size>], nodes: [Size], path: [Size]) -> Bool {
  marks.size == needs.size
    and (every depth, node in path { marks.get(node) is some(:open(at)) and at == depth })
    and (every position, node in nodes { marks.get(node) is some(:placed(at)) and at == position })
    and (every node, mark in marks {
      if mark is :open(depth) { path.get(depth) == node }
    })
    and every node, mark in marks {
      if mark is :placed(position) {
        nodes.get(position) == node and every target in needs[node] {
          marks.get(target) is some(:placed(at)) and at < position
        }
      }
    }
}

spec fn are_met(met: [Size], needs: [List<Size>], marks: [Mark]) -> Bool {
  met.size == needs.size and every node, count in met {
    count <= needs[node].size
      and every at in 0..count { marks.get(needs[node][at]) is some(:placed(_)) }
  }
}
