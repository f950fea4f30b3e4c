// Works out the take-home curve, a stretch at a time, and notes where it falls.
import masks
import ./fill { Scratch }
import ./money { Money }
import ./plan { Earnings, Plan, top_earnings }
import ./slide { Slide, is_worth_a_slide }
import ./stretch { Stretch, Walker }
import ./vector

// Finding a stretch takes about as long as working out all of the entries at this many incomes.
const short_stretch = 64

// Stretches stay short where an income hovers at a limit, or rounding is magnified by a long chain.
// After this many in a row, all of the entries are worked out for a block of incomes.
const patience = 8
const smallest_block = 512
const largest_block = 16_384

// `falls` has the position of each total that's higher than the next. Both it and `slides` are in
// order.
pub data Curve { totals: List<Money>, falls: List<Size>, slides: List<Slide> }

pub spec fn Curve.is_true(self, plan: Plan, lowest: Int) -> Bool {
  plan.has_totals(lowest, @totals)
    and are_falls(@falls, plan, lowest, @totals.size - 1)
    and (every slide in @slides { slide.is_true(plan, lowest, @falls) })
    and every i in 1..@slides.size { @slides[i - 1].to <= @slides[i].from }
}

// They're just those of the first `steps` steps from `lowest` that lower take-home, in order.
pub spec fn are_falls(falls: [Size], plan: Plan, lowest: Int, steps: Int) -> Bool {
  (every at in falls { at < steps and plan.falls_after(lowest + at) })
    and (every at in 0..steps {
      if plan.falls_after(lowest + at) { falls.has(at) }
    })
    and every j in 0..falls.size {
      every i in 0..j { falls[i] < falls[j] }
    }
}

// Works out the take-home at `size` whole incomes, from `lowest` up.
pub fn curve_of(plan: Plan, lowest: Earnings, size: Size) -> Curve {
  require lowest + size <= top_earnings
  claim result.totals.size == size and result.is_true(plan, lowest)

  var curve = Curve { totals: [], falls: [], slides: [] }
  var walker = Walker.new(plan), scratch = Scratch {}
  var start: Size = 0, short_ones: Size = 0, block: Size = smallest_block
  curve.totals.reserve_exact(size + vector.lanes)  // A last row may be pushed whole, and then cut.
  while start < size {
    // The curve is right as far as it goes.
    invariant curve.totals.size == start <= size and curve.is_true(plan, lowest)
    decreases size - start

    walker.move_to(plan, lowest + start, size - start)
    if walker.stretch.size >= short_stretch {
      (short_ones, block) = (0, smallest_block)
    } else {
      short_ones += 1
    }

    if short_ones > patience {
      count = min(block, size - start)
      curve.push_block(plan, lowest, count)
      start += count
      block = min(2 * block, largest_block)
    } else {
      curve.push_stretch(walker.stretch, proof_only(plan), proof_only(lowest), edit scratch)
      start += walker.stretch.size
    }
  }

  curve
}

// Works out every entry at the next `count` incomes, with no stretches.
fn Curve.push_block(edit self, plan: Plan, lowest: Earnings, count: Size) {
  require lowest + @totals.size + count <= top_earnings
  proved require @is_true(plan, lowest)
  claim @totals.size == old @totals.size + count and @is_true(plan, lowest)

  start = @totals.size
  @totals.grow_by(count, 0)
  vector.fill_curve(plan, lowest + start, edit @totals[start..])
  push_falls(proof_only(plan), proof_only(lowest), @totals, max(start - 1, 0), edit @falls)
}

inline fn Curve.push_stretch(
  edit self,
  stretch: Stretch,
  plan: ProofOnly<Plan>,
  lowest: ProofOnly<Earnings>,
  edit scratch: Scratch,
) {
  proved require @is_true(plan, lowest), stretch.is_true(), identical(stretch.plan, plan)
  proved require stretch.earnings == lowest + @totals.size
  claim @totals.size == old @totals.size + stretch.size and @is_true(plan, lowest)

  start = @totals.size
  fill.push_stretch(stretch, edit scratch, edit @totals)
  if start > 0 {
    push_if_falling(plan, lowest, @totals, start - 1, edit @falls)
  }

  if not stretch.may_fall { return }

  from = @falls.size
  push_falls(plan, lowest, @totals, start, edit @falls)
  if is_worth_a_slide(stretch, @falls.size - from) {
    @slides.push(Slide { stretch, start, from, to: @falls.size })
  }
}

// Adds the falls from position `from` to the end of the totals.
simd fn push_falls(
  plan: ProofOnly<Plan>,
  lowest: ProofOnly<Earnings>,
  totals: [Money],
  from: Size,
  edit falls: List<Size>,
) {
  proved require plan.has_totals(lowest, totals), are_falls(falls, plan, lowest, from)
  proved require from <= max(totals.size - 1, 0)
  claim are_falls(falls, plan, lowest, totals.size - 1) and has_grown(falls, old falls, from)

  var at = from
  while at + 32 < totals.size {
    invariant from <= at <= max(totals.size - 1, 0)
    invariant are_falls(falls, plan, lowest, at) and has_grown(falls, old falls, from)

    var fallen = u64(masks.bitmask_x32(k => totals[at + k + 1] < totals[at + k]))
    spec var seen = 0
    while fallen != 0 {
      invariant 0 <= seen <= 32
      invariant are_falls(falls, plan, lowest, at + seen) and has_grown(falls, old falls, from)
      invariant every k in 0..64 {
        has_bit(fallen, k) == (seen <= k < 32 and plan.falls_after(lowest + at + k))
      }

      decreases fallen

      next = masks.first_set_bit(fallen)
      falls.push(at + next)
      fallen = masks.clear_first_set_bit(fallen)
      spec seen = next + 1
    }

    at += 32
  }

  for last in at..totals.size - 1 { push_if_falling(plan, lowest, totals, last, edit falls) }
}

inline fn push_if_falling(
  plan: ProofOnly<Plan>,
  lowest: ProofOnly<Earnings>,
  totals: [Money],
  at: Size,
  edit falls: List<Size>,
) {
  proved require plan.has_totals(lowest, totals), at + 1 < totals.size
  proved require are_falls(falls, plan, lowest, at)
  claim are_falls(falls, plan, lowest, at + 1) and has_grown(falls, old falls, at)

  if totals[at + 1] < totals[at] { falls.push(at) }
}

// It's `before`, and then some positions from `from` on.
spec fn has_grown(falls: [Size], before: [Size], from: Int) -> Bool {
  falls.size >= before.size and every i, at in falls {
    if i < before.size { at == before[i] } else { at >= from }
  }
}
