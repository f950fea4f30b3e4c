// Explains the drops inside a stretch, where withdrawals can make thousands in a row. Each lane has
// one drop, and only the programs and taxes that move in the stretch are worked out.
part proofs/slide

import ./changes {
  Change, Changes, Reason, Way, are_moves, change_of, describes, gradual_reason, may_precede,
}
import ./exact {
  adds_exactly, converts_with_sign, is_exactly, subtracts_exactly, to_float, to_signed_money,
}
import ./fill { FloatTerm, is_lost, to_floats }
import ./money { Paid }
import ./plan { Plan, paid_is_bounded }
import ./ranking { Keys, has_key, insert, is_inserted, is_sorted }
import ./stretch { Stretch, Term, lost_by }
import ./vector { Row, lanes }

// The lanes are sorted in a time that goes with the square of the entries that move.
const most_movers = 64

// A stretch that begins at position `start` of a curve, and has the curve's falls `from..to`
// inside.
pub data Slide { stretch: Stretch, start: Size, from: Size, to: Size }

pub spec fn Slide.is_true(self, plan: Plan, lowest: Int, falls: [Size]) -> Bool {
  @stretch.is_true()
    and identical(@stretch.plan, plan)
    and @stretch.earnings == lowest + @start
    and @stretch.terms.size + @stretch.ramps.size <= most_movers
    and @from <= @to <= falls.size
    and every at in @from..@to { @start <= falls[at] < @start + @stretch.size - 1 }
}

// Whether the lanes would explain these falls faster than the plain calculation.
pub fn is_worth_a_slide(stretch: Stretch, fall_count: Size) -> Bool {
  fall_count >= 8 and stretch.terms.size + stretch.ramps.size <= most_movers
}

// A program or tax that moves in the stretch. `rank` is its position among the movers by name.
type Mover { name: Str, reason: Reason, paid: F64, term: FloatTerm, rank: Position = 0 }
type Position = Int where 0 <= it < most_movers

// A mover's payments around each of a row of drops.
type Payments { before: [Paid; lanes], after: [Paid; lanes] }

// A row of drops. Going down a lane, `listed` has the keys of the movers that fall, then of those
// that rise, in the order that the drop lists them, and then of the rest.
pub type Batch {
  movers: List<Mover>,
  payments: List<Payments> = [],
  listed: List<Keys> = [],
  fall_counts: [Int; lanes] = [0; lanes],
  change_counts: [Int; lanes] = [0; lanes],
  // The rest is scratch space.
  lost_before: List<Row>,
  lost_after: List<Row>,
}

// From its top, a key has whether the payment falls, by how much it changes, how early the mover's
// name is, and its position.
const falling = 1 << 52
const one_cent = most_movers * most_movers

inline fn key_of(before: Paid, after: Paid, rank: Position, at: Position) -> Int {
  change = (after - before).units
  size = if change < 0 { falling - change * one_cent } else { change * one_cent }
  size + (most_movers - 1 - rank) * most_movers + at
}

inline fn position_of(key: Int) -> Position { key.floor_mod(most_movers) }

pub spec fn Batch.is_for(self, stretch: Stretch) -> Bool {
  are_movers(@movers, stretch) and @lost_before.size == @lost_after.size == @movers.size
}

// The lane has the step that begins `n` units into the stretch.
pub spec fn Batch.has_step(self, stretch: Stretch, lane: Int, n: Int) -> Bool {
  0 <= n < stretch.size - 1
    and are_paid(@payments, @movers, stretch, lane, n)
    and are_listed(@listed, @movers, @payments, lane)
    and @listed.size == @movers.size
    and counts_from(@listed, lane, falling, @fall_counts[lane])
    and counts_from(@listed, lane, one_cent, @change_counts[lane])
}

pub fn Batch.new(plan: Plan, stretch: Stretch) -> Batch {
  from plan
  proved require stretch.is_true(), identical(stretch.plan, plan)
  proved require stretch.terms.size + stretch.ramps.size <= most_movers
  claim result.is_for(stretch)

  // The terms come first, so that the stretch's links still hold.
  count = stretch.terms.size + stretch.ramps.size
  var movers = List<Mover>()
  movers.reserve_exact(count)
  for at in 0..count {
    invariant movers.size == at and every done, mover in movers { mover.is_at(stretch, done) }

    term = if at < stretch.terms.size {
      stretch.terms[at]
    } else {
      stretch.ramps[at - stretch.terms.size]
    }

    movers.push(Mover {
      name: plan.entries[term.entry].name,
      reason: gradual_reason(plan.entries[term.entry].rule),
      paid: to_float(term.paid),
      term: to_floats(term),
    })
  }

  rank_by_name(edit movers)
  var batch = Batch {
    movers,
    lost_before: List.filled(count, [0.0; lanes]),
    lost_after: List.filled(count, [0.0; lanes]),
  }

  batch.payments.reserve_exact(count)
  batch.listed.reserve_exact(count)
  batch
}

fn rank_by_name(edit movers: [Mover]) {
  spec before = old movers
  require movers.size <= most_movers
  claim are_ranked(movers) and every at, mover in movers { mover.is_like(before[at]) }

  order = movers.sorted_indexes((a, b) => a.name < b.name)
  for rank, at in order {
    invariant every done in 0..rank { movers[order[done]].rank == done }

    movers[at].rank = rank
  }
}

// Works out the steps that begin at up to a row of positions, in a stretch that begins at `start`.
pub simd fn Batch.fill(edit self, stretch: Stretch, positions: [Size], start: Size) {
  require 1 <= positions.size <= lanes
  proved require @is_for(stretch)
  proved require every position in positions { start <= position < start + stretch.size - 1 }
  claim @is_for(stretch)
  claim every k, position in positions { @has_step(stretch, k, position - start) }

  // Spare lanes take the stretch's first step.
  var steps = [0; lanes], units = [0.0; lanes], next = [0.0; lanes]
  for k, position in positions { steps[k] = position - start }
  for k in 0..lanes { units[k] = to_float(steps[k]) }
  for k in 0..lanes { next[k] = units[k] + 1.0 }
  prove every k in 0..lanes { is_exactly(next[k], steps[k] + 1) } by {
    adds_exactly(units[k], to_float(1), steps[k], 1)
  }

  @payments.clear()
  for at, mover in @movers {
    invariant @payments.size == at and @lost_before.size == @lost_after.size == @movers.size
    invariant have_lost(@lost_before, units, stretch, at)
      and have_lost(@lost_after, next, stretch, at)

    before = mover.pay(stretch, proof_only(steps), proof_only(0), units, at, edit @lost_before)
    after = mover.pay(stretch, proof_only(steps), proof_only(1), next, at, edit @lost_after)
    @payments.push(Payments { before, after })
  }

  list_keys(@movers, @payments, edit @listed)
  @fall_counts = count_from(@listed, falling)
  @change_counts = count_from(@listed, one_cent)
}

// What the mover at `at` is paid at these units, which are `offset` more than `steps`.
inline fn Mover.pay(
  self,
  stretch: Stretch,
  steps: ProofOnly<[Int; lanes]>,
  offset: ProofOnly<Int>,
  units: Row,
  at: Size,
  edit lost: [Row],
) -> [Paid; lanes] {
  proved require stretch.is_true(),
    @is_at(stretch, at),
    at < lost.size,
    have_lost(lost, units, stretch, at)
  proved require every k in 0..lanes {
    0 <= steps[k] + offset < stretch.size and is_exactly(units[k], steps[k] + offset)
  }

  claim have_lost(lost, units, stretch, at + 1)
  claim every k in 0..lanes {
    result[k].units
      == stretch.plan.paid_at(stretch.earnings + steps[k] + offset, @term.source.entry)
  }

  loss = @term.lost_at(units, stretch, lost, proof_only(min(at, stretch.terms.size)))
  lost[at] = loss
  prove every k in 0..lanes {
    to_signed_money(@paid - loss[k]).units
      == stretch.plan.paid_at(stretch.earnings + steps[k] + offset, @term.source.entry)
  } by {
    cents = lost_by(stretch.plan, stretch.earnings, steps[k] + offset, @term.source.entry)
    paid_is_bounded(stretch.plan, stretch.earnings + steps[k] + offset, @term.source.entry)
    subtracts_exactly(@paid, loss[k], @term.source.paid, cents)
    converts_with_sign(@paid - loss[k], @term.source.paid - cents)
  }

  var row: [Paid; lanes] = [0; lanes]
  for k in 0..lanes { row[k] = to_signed_money(@paid - loss[k]) }
  row
}

inline fn list_keys(movers: [Mover], payments: [Payments], edit listed: List<Keys>) {
  proved require movers.size == payments.size <= most_movers
  claim listed.size == movers.size
    and every k in 0..lanes { are_listed(listed, movers, payments, k) }

  listed.clear()
  for at, paid in payments {
    invariant listed.size == at and every k in 0..lanes { are_listed(listed, movers, payments, k) }

    var keys = [0; lanes]
    for k in 0..lanes {
      keys[k] = key_of(paid.before[k], paid.after[k], movers[at].rank, at)
    }

    spec before = listed
    insert(keys, edit listed)
    prove every k in 0..lanes { are_listed(listed, movers, payments, k) } by {
      lists_one_more(listed, before, movers, payments, k)
    }
  }
}

// How many of each lane's keys are at least `least`.
inline fn count_from(listed: [Keys], least: Int) -> [Int; lanes] {
  proved require every k in 0..lanes { is_sorted(listed, k) }
  claim every k in 0..lanes { counts_from(listed, k, least, result[k]) }

  var counts = [0; lanes]
  for keys in listed {
    var more = [0; lanes]
    for k in 0..lanes { more[k] = counts[k] + Int(keys[k] >= least) }
    counts = more
  }

  counts
}

// The lane has to have the step that begins `n` units into the stretch.
pub inline fn Batch.changes(
  self,
  lane: Size,
  stretch: ProofOnly<Stretch>,
  n: ProofOnly<Int>,
) -> Changes {
  require lane < lanes
  proved require @is_for(stretch), @has_step(stretch, lane, n)
  claim result.explains(stretch.plan, stretch.earnings + n)

  (fall_count, change_count) = (@fall_counts[lane], @change_counts[lane])
  proof falls_come_first(self, stretch, lane, n)
  falls = @listed[..fall_count].map(keys => @change(position_of(keys[lane]), lane))
  rises = @listed[fall_count..change_count].map(keys => @change(position_of(keys[lane]), lane))
  proof lists_the_moves(self, stretch, lane, n, :down, 0, falls)
  proof lists_the_moves(self, stretch, lane, n, :up, fall_count, rises)
  Changes { falls, rises }
}

// No program crosses its limit inside a stretch.
inline fn Batch.change(self, at: Position, lane: Size) -> Change {
  change_of(
    @movers[at].name,
    @payments[at].before[lane],
    @payments[at].after[lane],
    @movers[at].reason,
  )
}
