// Describes the steps at which a take-home curve falls.
import ./changes { Change, Changes, are_moves, changes_after }
import ./curve { Curve, curve_of }
import ./lasting { is_lasting_recovery, lasting_recoveries }
import ./money { Money, max_figure }
import ./plan { Earnings, Plan, totals_are_bounded }
import ./recovery { is_recovery, recoveries }
import ./slide { Batch, Slide }
import ./vector { lanes }

// A step from `earnings` to `earnings + 1` that lowers the household's total.
pub data Drop {
  earnings: Int,
  // How much lower the total is, even with the extra unit of earnings.
  loss: Money,
  // The programs that pay less and the taxes that charge more, with the largest loss first.
  causes: List<Change>,
  // The programs that pay more and the taxes that charge less, since their income has fallen.
  offsets: List<Change>,
  // The lowest earnings past the drop at which the total is at least what it was before.
  recovers_at: Int,
  // The lowest earnings past the drop from which the total is never again below what it was before.
  lasting_recovery: Int,
}

// A drop that loses this much is sudden, whatever caused it.
const large_loss: Money = 10

// Whether the loss is 10.00 or more, or an income limit started or stopped a payment.
pub fn Drop.is_sudden(self) -> Bool {
  @loss >= large_loss
    or @causes.any(change => change.reason == :income_limit)
    or @offsets.any(change => change.reason == :income_limit)
}

// There's one drop for each step from `lowest` to `highest` that lowers take-home, in order, and
// there are no others.
pub spec fn are_the_drops(drops: [Drop], plan: Plan, lowest: Int, highest: Int) -> Bool {
  (every earnings in lowest..highest {
    if plan.falls_after(earnings) {
      any drop in drops { drop.earnings == earnings }
    }
  })
    and (every drop in drops { lowest <= drop.earnings < highest and is_true(drop, plan) })
    and every i in 1..drops.size { drops[i - 1].earnings < drops[i].earnings }
}

pub spec fn is_true(drop: Drop, plan: Plan) -> Bool {
  drop.loss > 0
    and drop.loss.units == plan.total_at(drop.earnings) - plan.total_at(drop.earnings + 1)
    and are_moves(drop.causes, :down, plan, drop.earnings)
    and are_moves(drop.offsets, :up, plan, drop.earnings)
    and is_recovery(plan, drop.earnings, drop.recovers_at)
    and is_lasting_recovery(plan, drop.earnings, drop.lasting_recovery)
}

// Returns the take-home at each whole income from `lowest` to `highest`, and the drops between
// them.
pub fn totals_and_drops(
  plan: Plan,
  lowest: Earnings,
  highest: Earnings,
) -> (List<Money>, List<Drop>) {
  require lowest <= highest <= max_figure
  claim result.0.size == highest - lowest + 1 and plan.has_totals(lowest, result.0)
  claim are_the_drops(result.1, plan, lowest, highest)

  curve = curve_of(plan, lowest, highest - lowest + 1)
  var report = Report {
    lowest,
    recovered: recoveries(plan, lowest, curve.totals, curve.falls),
    lasting: lasting_recoveries(plan, lowest, curve.totals, curve.falls),
  }

  report.drops.reserve_exact(curve.falls.size)
  for slide in curve.slides {
    report.add_plainly(plan, curve, slide.from)
    report.add_slide(plan, curve, slide)
  }

  report.add_plainly(plan, curve, curve.falls.size)

  (curve.totals, report.drops)
}

// The drops of a curve's first falls. `recovered` and `lasting` have the recoveries of all of them.
type Report { lowest: Earnings, recovered: List<Int>, lasting: List<Int>, drops: List<Drop> = [] }

spec fn Report.is_for(self, plan: Plan, curve: Curve) -> Bool {
  curve.is_true(plan, @lowest)
    and @lowest + curve.totals.size <= max_figure + 1
    and @drops.size <= @recovered.size == curve.falls.size
    and @lasting.size == curve.falls.size
    and (every fall, at in curve.falls { is_recovery(plan, @lowest + at, @recovered[fall]) })
    and (every fall, at in curve.falls { is_lasting_recovery(plan, @lowest + at, @lasting[fall]) })
    and every fall, drop in @drops {
      drop.earnings == @lowest + curve.falls[fall] and is_true(drop, plan)
    }
}

// Explains the falls up to `to` by the plain calculation.
fn Report.add_plainly(edit self, plan: Plan, curve: Curve, to: Size) {
  proved require @is_for(plan, curve), @drops.size <= to <= curve.falls.size
  claim @is_for(plan, curve) and @drops.size == to

  for fall in @drops.size..to {
    invariant @is_for(plan, curve) and @drops.size == fall

    @add(proof_only(plan), curve, changes_after(plan, @lowest + curve.falls[fall]))
  }
}

fn Report.add_slide(edit self, plan: Plan, curve: Curve, slide: Slide) {
  proved require @is_for(plan, curve), @drops.size == slide.from
  proved require slide.is_true(plan, @lowest, curve.falls)
  claim @is_for(plan, curve) and @drops.size == slide.to

  var batch = Batch.new(plan, slide.stretch)
  for first in slide.from..slide.to by lanes {
    positions = curve.falls[first..min(first + lanes, slide.to)]
    batch.fill(slide.stretch, positions, slide.start)
    for k, position in positions {
      invariant @is_for(plan, curve) and @drops.size == first + k

      changes = batch.changes(k, proof_only(slide.stretch), proof_only(position - slide.start))
      @add(proof_only(plan), curve, changes)
    }
  }
}

inline fn Report.add(edit self, plan: ProofOnly<Plan>, curve: Curve, take changes: Changes) {
  proved require @is_for(plan, curve), @drops.size < curve.falls.size
  proved require changes.explains(plan, @lowest + curve.falls[@drops.size])
  claim @is_for(plan, curve) and @drops.size == old @drops.size + 1

  at = curve.falls[@drops.size]
  proof totals_are_bounded(plan, @lowest + at)
  recovers_at = @recovered[@drops.size]
  lasting_recovery = @lasting[@drops.size]
  @drops.push(Drop {
    earnings: @lowest + at,
    loss: curve.totals[at] - curve.totals[at + 1],
    causes: changes.falls,
    offsets: changes.rises,
    recovers_at,
    lasting_recovery,
  })
}
