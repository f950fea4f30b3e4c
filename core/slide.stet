// Explains the drops inside a stretch, where withdrawals can make thousands in a row. Each lane has
// one drop, and only the programs that move in the stretch are worked out.
import ./changes { Change, Changes }
import ./exact { to_money, to_whole }
import ./fill { FloatTerm, to_floats }
import ./money { Amount }
import ./plan { Plan }
import ./stretch { Stretch }
import ./vector { Row, lanes }

// The lanes are sorted in a time that goes with the square of the programs that move.
const most_movers = 64

// A stretch that begins at position `start` of a curve, and has the curve's falls `from..to`
// inside.
pub data Slide { stretch: Stretch, start: Size, from: Size, to: Size }

pub spec fn Slide.is_true(self, plan: Plan, lowest: Int, falls: [Size]) -> Bool {
  @stretch.is_true()
    and identical(@stretch.plan, plan)
    and @stretch.earnings == lowest + @start
    and @stretch.terms.size + @stretch.ramps.size <= most_movers
    and @from <= @to <= falls.size
    and every at in @from..@to { @start <= falls[at] < @start + @stretch.size - 1 }
}

// Whether the lanes would explain these falls faster than the plain calculation.
pub fn is_worth_a_slide(stretch: Stretch, fall_count: Size) -> Bool {
  fall_count >= 8 and stretch.terms.size + stretch.ramps.size <= most_movers
}

// A program that moves in the stretch, with its payments around each of a row of drops. `rank` is
// its position among the movers by name.
type Mover {
  name: Str,
  paid: F64,
  term: FloatTerm,
  rank: Size = 0,
  before: [Amount; lanes] = [0; lanes],
  after: [Amount; lanes] = [0; lanes],
}

// A row of drops. Going down a lane, `listed` has the positions of the movers that fall, and then
// of those that rise, in the order that the drop lists them.
type Batch {
  movers: List<Mover>,
  listed: List<[Position; lanes]>,
  fall_counts: [Int; lanes] = [0; lanes],
  rise_counts: [Int; lanes] = [0; lanes],
  // The rest is scratch space.
  lost_before: List<Row>,
  lost_after: List<Row>,
  keys: List<Row>,
}

type Position = Int where 0 <= it < most_movers

// Calls `report` for each of the slide's falls in turn, with its position in `falls`.
pub inline fn Slide.explain(self, plan: Plan, falls: [Size], report: fn(Size, take Changes)) {
  var batch = Batch.new(plan, @stretch)
  for first in @from..@to by lanes {
    count = min(lanes, @to - first)
    batch.fill(@stretch, falls[first..first + count], @start)
    for k in 0..count { report(first + k, batch.changes(k)) }
  }
}

fn Batch.new(plan: Plan, stretch: Stretch) -> Batch {
  from plan

  // The terms come first, so that the stretch's links still hold.
  var movers = List<Mover>()
  count = stretch.terms.size + stretch.ramps.size
  movers.reserve_exact(count)
  for term in stretch.terms {
    movers.push(Mover {
      name: plan.entries[term.entry].name,
      paid: F64(term.paid),
      term: to_floats(term),
    })
  }

  for ramp in stretch.ramps {
    movers.push(Mover {
      name: plan.entries[ramp.entry].name,
      paid: F64(ramp.paid),
      term: to_floats(ramp),
    })
  }

  for rank, at in movers.sorted_indexes((a, b) => a.name < b.name) { movers[at].rank = rank }
  Batch {
    movers,
    listed: List.filled(count, [0; lanes]),
    lost_before: List.filled(count, [0.0; lanes]),
    lost_after: List.filled(count, [0.0; lanes]),
    keys: List.filled(count, [0.0; lanes]),
  }
}

// Works out the steps that begin at up to a row of positions, in a stretch that begins at `start`.
simd fn Batch.fill(edit self, stretch: Stretch, positions: [Size], start: Size) {
  require 1 <= positions.size <= lanes

  // Spare lanes take the stretch's first step.
  var units = [0.0; lanes], next = [0.0; lanes], falls = [0.0; lanes], rises = [0.0; lanes]
  for k, position in positions { units[k] = F64(position - start) }
  for k in 0..lanes { next[k] = units[k] + 1.0 }

  for at, edit mover in @movers {
    before =
      mover.term.lost_at(units, stretch, @lost_before, proof_only(min(at, stretch.terms.size)))
    after = mover.term.lost_at(next, stretch, @lost_after, proof_only(min(at, stretch.terms.size)))
    @lost_before[at] = before
    @lost_after[at] = after
    mover.before = payments(mover.paid, before)
    mover.after = payments(mover.paid, after)

    // From its top, a key has whether the payment falls, by how much it changes, how early its name
    // is, and its position. That's under 2^52, so it's exact.
    var key = [0.0; lanes]
    tag = F64((most_movers - 1 - mover.rank) * most_movers + at)
    for k in 0..lanes {
      fall = if after[k] > before[k] { 1.0 } else { 0.0 }
      size = (after[k] - before[k]).abs()
      key[k] = fall.mul_add(F64(1 << 50), size.mul_add(F64(most_movers * most_movers), tag))
      falls[k] += fall
      rises[k] += if after[k] < before[k] { 1.0 } else { 0.0 }
    }

    insert(key, edit @keys[..=at])
  }

  for at, key in @keys {
    var row: [Position; lanes] = [0; lanes]
    for k in 0..lanes { row[k] = to_whole(key[k]) & (most_movers - 1) }
    @listed[at] = row
  }

  for k in 0..lanes { @fall_counts[k] = to_whole(falls[k]) }
  for k in 0..lanes { @rise_counts[k] = to_whole(rises[k]) }
}

inline fn payments(paid: F64, lost: Row) -> [Amount; lanes] {
  var row: [Amount; lanes] = [0; lanes]
  for k in 0..lanes { row[k] = to_money(paid - lost[k]) }
  row
}

// Going down each lane, all but the last of `keys` are sorted from the highest. Adds `key` to them.
inline fn insert(key: Row, edit keys: [Row]) {
  var lowest = key
  for edit row in keys[..keys.size - 1] {
    for k in 0..lanes {
      (a, b) = (row[k], lowest[k])
      row[k] = if a > b { a } else { b }
      lowest[k] = if a < b { a } else { b }
    }
  }

  keys[keys.size - 1] = lowest
}

inline fn Batch.changes(self, lane: Size) -> Changes {
  require lane < lanes

  (falls, rises) = (@fall_counts[lane], @rise_counts[lane])
  Changes {
    falls: @listed[..falls].map(row => @movers[row[lane]].change(lane)),
    rises: @listed[falls..][..rises].map(row => @movers[row[lane]].change(lane)),
  }
}

// No program crosses its limit inside a stretch.
inline fn Mover.change(self, lane: Size) -> Change {
  Change { program: @name, before: @before[lane], after: @after[lane], reason: :withdrawal }
}
