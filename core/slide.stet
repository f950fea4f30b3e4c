// Explains the drops inside a stretch, where withdrawals can make thousands in a row. Each lane has
// one drop, and only the programs that move in the stretch are worked out.
import ./changes { Change, Changes }
import ./fill { FloatTerm, to_floats }
import ./money { Money }
import ./plan { Plan }
import ./stretch { Stretch }
import ./vector { Row, lanes, to_money }

// The lanes are sorted in a time that goes with the square of the programs that move.
const most_movers = 64

// A stretch that begins at position `start` of a curve, and has the curve's falls `from..to`
// inside.
pub data Slide { stretch: Stretch, start: Size, from: Size, to: Size }

// Whether the lanes would explain these falls faster than the plain calculation.
pub fn is_worth_a_slide(stretch: Stretch, fall_count: Size) -> Bool {
  fall_count >= 8 and stretch.terms.size + stretch.ramps.size <= most_movers
}

// A program that moves in the stretch. `rank` is its position among those, by name.
type Mover { entry: Size, paid: F64, term: FloatTerm, rank: Size = 0 }

// A row of drops. `before` and `after` have each mover's payments, by its rank. Going down a lane,
// `listed` has the ranks in the order that the drop lists them, with those that don't change last.
type Batch {
  before: List<[Money; lanes]>,
  after: List<[Money; lanes]>,
  listed: List<[u8; lanes]>,
  fall_counts: [u8; lanes] = [0; lanes],
  rise_counts: [u8; lanes] = [0; lanes],
  // The rest is scratch space.
  lost_before: List<Row>,
  lost_after: List<Row>,
  keys: List<Row>,
}

// Calls `report` for each of the slide's falls in turn, with its position in `falls`.
pub fn Slide.explain(self, plan: Plan, falls: [Size], report: fn(Size, take Changes)) {
  movers = movers_of(plan, @stretch)
  names = movers.sorted_by(mover => mover.rank).map(mover => plan.entries[mover.entry].name[..])
  var batch = Batch.new(movers.size)

  for first in @from..@to by lanes {
    count = min(lanes, @to - first)

    // Spare lanes repeat the last drop.
    var units = [0.0; lanes]
    for k in 0..lanes { units[k] = F64(falls[first + min(k, count - 1)] - @start) }
    batch.fill(movers, @stretch.links, units)
    for k in 0..count { report(first + k, batch.changes(names, k)) }
  }
}

// The terms come first, so that the stretch's links still hold.
fn movers_of(plan: Plan, stretch: Stretch) -> List<Mover> {
  var movers = stretch.terms.map(term => Mover {
    entry: term.entry,
    paid: F64(term.paid),
    term: to_floats(term),
  })

  for ramp in stretch.ramps {
    term = FloatTerm {
      income_step: F64(-ramp.step),
      share: 1.0,
      part: 0.0,
      links_from: 0,
      links_to: 0,
    }

    movers.push(Mover { entry: ramp.entry, paid: F64(ramp.paid), term })
  }

  names = movers.map(mover => plan.entries[mover.entry].name[..])
  for rank, at in names.sorted_indexes((a, b) => a < b) { movers[at].rank = rank }
  movers
}

fn Batch.new(movers: Size) -> Batch {
  Batch {
    before: List.filled(movers, [Money(0); lanes]),
    after: List.filled(movers, [Money(0); lanes]),
    listed: List.filled(movers, [u8(0); lanes]),
    lost_before: List.filled(movers, [0.0; lanes]),
    lost_after: List.filled(movers, [0.0; lanes]),
    keys: List.filled(movers, [0.0; lanes]),
  }
}

// Works out the steps that begin at these units into the stretch.
simd fn Batch.fill(edit self, movers: [Mover], links: [Size], units: Row) {
  var next = [0.0; lanes], falls = [0.0; lanes], rises = [0.0; lanes]
  for k in 0..lanes { next[k] = units[k] + 1.0 }

  for at, mover in movers {
    before = mover.term.lost_at(units, links, @lost_before)
    after = mover.term.lost_at(next, links, @lost_after)
    (@lost_before[at], @lost_after[at]) = (before, after)
    @before[mover.rank] = payments(mover.paid, before)
    @after[mover.rank] = payments(mover.paid, after)

    // A larger change has a higher key, and so does an earlier name.
    var key = [0.0; lanes]
    precedence = F64(most_movers - 1 - mover.rank)
    for k in 0..lanes {
      key[k] = (after[k] - before[k]).abs().mul_add(F64(most_movers), precedence)
      falls[k] += if after[k] > before[k] { 1.0 } else { 0.0 }
      rises[k] += if after[k] < before[k] { 1.0 } else { 0.0 }
    }

    insert(key, edit @keys[..=at])
  }

  for at, key in @keys {
    var ranks = [u8(0); lanes]
    for k in 0..lanes {
      ranks[k] = u8(most_movers - 1 - (to_money(key[k]).units & (most_movers - 1)))
    }

    @listed[at] = ranks
  }

  for k in 0..lanes { @fall_counts[k] = u8(to_money(falls[k]).units & 255) }
  for k in 0..lanes { @rise_counts[k] = u8(to_money(rises[k]).units & 255) }
}

inline fn payments(paid: F64, lost: Row) -> [Money; lanes] {
  var row = [Money(0); lanes]
  for k in 0..lanes { row[k] = to_money(paid - lost[k]) }
  row
}

// Going down each lane, all but the last of `keys` are sorted from the highest. Adds `key` to them.
inline fn insert(key: Row, edit keys: [Row]) {
  var lowest = key
  for edit row in keys[..keys.size - 1] {
    for k in 0..lanes {
      (a, b) = (row[k], lowest[k])
      row[k] = if a > b { a } else { b }
      lowest[k] = if a < b { a } else { b }
    }
  }

  keys[keys.size - 1] = lowest
}

inline fn Batch.changes(self, names: [Str], lane: Size) -> Changes {
  require lane < lanes

  var falls = List<Change>(), rises = List<Change>()
  falls.reserve_exact(@fall_counts[lane])
  rises.reserve_exact(@rise_counts[lane])
  for ranks in @listed[..Int(@fall_counts[lane]) + @rise_counts[lane]] {
    rank = ranks[lane]
    (before, after) = (@before[rank][lane], @after[rank][lane])

    // No program crosses its limit inside a stretch.
    change = Change { program: names[rank], before, after, reason: :withdrawal }
    if after < before { falls.push(change) } else { rises.push(change) }
  }

  Changes { falls, rises }
}
