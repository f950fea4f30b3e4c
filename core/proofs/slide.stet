part of slide

spec fn are_movers(movers: [Mover], stretch: Stretch) -> Bool {
  stretch.is_true()
    and movers.size == stretch.terms.size + stretch.ramps.size <= most_movers
    and (every at, mover in movers { mover.is_at(stretch, at) })
    and are_ranked(movers)
}

spec fn term_at(stretch: Stretch, at: Int) -> Term {
  require 0 <= at < stretch.terms.size + stretch.ramps.size

  if at < stretch.terms.size { stretch.terms[at] } else { stretch.ramps[at - stretch.terms.size] }
}

spec fn Mover.is_at(self, stretch: Stretch, at: Int) -> Bool {
  0 <= at < stretch.terms.size + stretch.ramps.size
    and @term.source == term_at(stretch, at)
    and @term.source.entry < stretch.plan.entries.size
    and @name == stretch.plan.entries[@term.source.entry].name
    and @reason == gradual_reason(stretch.plan.entries[@term.source.entry].rule)
    and is_exactly(@paid, @term.source.paid)
}

spec fn Mover.is_like(self, other: Mover) -> Bool {
  @name == other.name
    and @reason == other.reason
    and identical(@paid, other.paid)
    and identical(@term, other.term)
}

spec fn are_ranked(movers: [Mover]) -> Bool {
  every a in movers {
    every b in movers {
      if a.name < b.name { a.rank < b.rank }
    }
  }
}

// The rows have what the terms among the first `count` movers have lost.
spec fn have_lost(lost: [Row], units: Row, stretch: Stretch, count: Int) -> Bool {
  count <= lost.size and every at in 0..min(count, stretch.terms.size) {
    is_lost(lost[at], units, stretch, stretch.terms[at].entry)
  }
}

spec fn Payments.are_around(self, stretch: Stretch, entry: Int, lane: Int, n: Int) -> Bool {
  0 <= lane < lanes
    and 0 <= entry < stretch.plan.entries.size
    and @before[lane].units == stretch.plan.paid_at(stretch.earnings + n, entry)
    and @after[lane].units == stretch.plan.paid_at(stretch.earnings + n + 1, entry)
}

spec fn are_paid(
  payments: [Payments],
  movers: [Mover],
  stretch: Stretch,
  lane: Int,
  n: Int,
) -> Bool {
  0 <= lane < lanes and payments.size == movers.size and every at, paid in payments {
    paid.are_around(stretch, movers[at].term.source.entry, lane, n)
  }
}

spec fn key_at(movers: [Mover], payments: [Payments], lane: Int, at: Int) -> Int {
  opaque

  require 0 <= lane < lanes, 0 <= at < movers.size <= most_movers and payments.size == movers.size
  claim result >= 0 and result % most_movers == at

  key_of(payments[at].before[lane], payments[at].after[lane], movers[at].rank, at)
}

// The lane has the key of each of the first movers, once, from the highest down.
spec fn are_listed(listed: [Keys], movers: [Mover], payments: [Payments], lane: Int) -> Bool {
  0 <= lane < lanes
    and listed.size <= movers.size <= most_movers
    and payments.size == movers.size
    and (every keys in listed {
      at = position_of(keys[lane])
      at < listed.size and keys[lane] == key_at(movers, payments, lane, at)
    })
    and (every at in 0..listed.size { has_key(listed, lane, key_at(movers, payments, lane, at)) })
    and every j in 0..listed.size {
      every i in 0..j { listed[i][lane] > listed[j][lane] }
    }
}

proof fn lists_one_more(
  listed: [Keys],
  before: [Keys],
  movers: [Mover],
  payments: [Payments],
  lane: Int,
) {
  require are_listed(before, movers, payments, lane), before.size < movers.size

  spec key = key_at(movers, payments, lane, before.size)

  require is_inserted(listed, before, lane, key)

  claim are_listed(listed, movers, payments, lane)

  place = before.find_where(keys => keys[lane] < key) else before.size
  prove every i in place..before.size { listed[i + 1][lane] == before[i][lane] < key }
}

// Just the first `count` of the lane's keys are at least `least`.
spec fn counts_from(listed: [Keys], lane: Int, least: Int, count: Int) -> Bool {
  0 <= lane < lanes
    and 0 <= count <= listed.size
    and every i, keys in listed { (keys[lane] >= least) == (i < count) }
}

// The change of the mover that's listed at position `i`.
spec fn Batch.moves(self, lane: Int, i: Int, way: Way) -> Bool {
  0 <= lane < lanes
    and 0 <= i < @listed.size
    and @payments.get(position_of(@listed[i][lane])) is some(paid)
    and way.leads(paid.before[lane].units, paid.after[lane].units)
}

proof fn falls_come_first(batch: Batch, stretch: Stretch, lane: Int, n: Int) {
  require batch.has_step(stretch, lane, n)

  spec falls = batch.fall_counts[lane]
  spec changes = batch.change_counts[lane]
  claim 0 <= falls <= changes <= batch.listed.size
  claim every i in 0..batch.listed.size {
    batch.moves(lane, i, :down) == (i < falls)
      and batch.moves(lane, i, :up) == (falls <= i < changes)
  }
}

proof fn describes_its_mover(batch: Batch, stretch: Stretch, lane: Int, n: Int, at: Int) {
  require batch.is_for(stretch), batch.has_step(stretch, lane, n), 0 <= at < batch.movers.size

  spec term = batch.movers[at].term.source
  claim describes(batch.change(at, lane), stretch.plan, stretch.earnings + n, term.entry)

  prove term.holds_at(stretch.plan, stretch.earnings, n)
    and term.holds_at(stretch.plan, stretch.earnings, n + 1)
}

// Every entry whose payment changes in the stretch is one of its movers.
spec fn mover_of(stretch: Stretch, entry: Int) -> Int {
  if stretch.terms.find_where(term => term.entry == entry) is some(at) { return at }
  stretch.terms.size
    + (stretch.ramps.find_where(ramp => ramp.entry == entry) else stretch.ramps.size)
}

proof fn keys_give_the_order(
  batch: Batch,
  stretch: Stretch,
  lane: Int,
  n: Int,
  way: Way,
  i: Int,
  j: Int,
) {
  require batch.is_for(stretch), batch.has_step(stretch, lane, n)
  require i < j, batch.moves(lane, i, way), batch.moves(lane, j, way)

  spec a = position_of(batch.listed[i][lane])
  spec b = position_of(batch.listed[j][lane])
  claim may_precede(batch.change(a, lane), batch.change(b, lane))
  claim if stretch.plan.has_distinct_names() { batch.movers[a].name != batch.movers[b].name }
}

// `changes` has the movers that are listed from position `from` on, which are all that go this way.
proof fn lists_the_moves(
  batch: Batch,
  stretch: Stretch,
  lane: Int,
  n: Int,
  way: Way,
  from: Int,
  changes: [Change],
) {
  require batch.is_for(stretch), batch.has_step(stretch, lane, n)
  require 0 <= from, from + changes.size <= batch.listed.size
  require every i in 0..batch.listed.size {
    batch.moves(lane, i, way) == (from <= i < from + changes.size)
  }

  require every i, change in changes {
    change == batch.change(position_of(batch.listed[from + i][lane]), lane)
  }

  claim are_moves(changes, way, stretch.plan, stretch.earnings + n)

  (plan, earnings) = (stretch.plan, stretch.earnings + n)
  prove every entry in 0..plan.entries.size {
    if way.leads(plan.paid_at(earnings, entry), plan.paid_at(earnings + 1, entry)) {
      any change in changes { describes(change, plan, earnings, entry) }
    }
  } by {
    at = mover_of(stretch, entry)
    describes_its_mover(batch, stretch, lane, n, at)
  }

  prove every j in 0..changes.size {
    every i in 0..j {
      may_precede(changes[i], changes[j])
        and (not plan.has_distinct_names() or changes[i].program != changes[j].program)
    }
  } by {
    keys_give_the_order(batch, stretch, lane, n, way, from + i, from + j)
  }
}
