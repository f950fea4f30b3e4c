import ./planner { plan_for }
import ./scheme_error { Link }

fn counting(name: Str, counts: List<Text>) -> Program {
  Program { name, amount: :flat(100), counts }
}

test "a program comes after the ones that it counts" {
  scheme = Scheme.new([
    counting("food", ["rent", "cash"]),
    counting("rent", ["cash"]),
    counting("cash", []),
  ])
  expect scheme.order() == ["cash", "rent", "food"]
  expect plan_for(scheme, Household {}).entries.map(entry => entry.counts) == [[], [0], [1, 0]]
}

test "a circle is rejected, and only the programs on it are named" {
  programs = [counting("food", ["rent"]), counting("rent", ["cash"]), counting("cash", ["rent"])]
  expect Scheme.new(programs) fails :circle(["rent", "cash"])
  expect Scheme.new([counting("cash", ["cash"])]) fails :circle(["cash"])
}

test "names have to be clear" {
  cash = counting("cash", [])
  expect Scheme.new([cash, cash]) fails :duplicate_name("cash")
  expect Scheme.new([cash, counting("food", ["Cash"])]) fails :unknown_program(Link {
    program: "food",
    counts: "Cash",
  })

  expect Scheme.new([cash, counting("food", ["cash", "cash"])]) fails :counted_twice(Link {
    program: "food",
    counts: "cash",
  })
}

// Strikes out programs that count nothing that's left. Only a circle can stop that.
fn has_circle(programs: [Program]) -> Bool {
  var left = copy programs
  while left.find_where(p => not left.any(other => p.counts.has(other.name))) is some(free) {
    _ = left.remove(free)
  }

  not left.is_empty()
}

test "of all the ways that three programs can count each other, just the circles are rejected" {
  links = each(0..512)
  names: List<Text> = ["0", "1", "2"]
  programs = List.filled_by(3, from => {
    counting(
      names[from],
      [0, 1, 2].filter(to => ((links >> (from * 3 + to)) & 1) == 1).map(to => names[to]),
    )
  })

  scheme = Scheme.new(programs) catch e {
    :circle(circle) = e else panic("the names are clear")
    expect has_circle(programs) and not circle.is_empty()
    for at, name in circle {
      expect programs.any(p => p.name == name and p.counts.has(circle[(at + 1) % circle.size]))
    }

    return
  }

  expect not has_circle(programs)
  order = scheme.order()
  expect order.sorted() == names
  for program in programs {
    at = order.find(program.name) else panic("it's in the order")
    expect program.counts.all(name => order[..at].has(name))
  }
}
