// Describes the steps at which a take-home curve falls.
import ./changes { Change, Changes, changes_after }
import ./curve { Curve, curve_of }
import ./money { Money, max_figure }
import ./plan { Earnings, Plan }
import ./recovery { is_recovery, recoveries }

// A step from `earnings` to `earnings + 1` that lowers the household's total.
pub data Drop {
  earnings: Int,
  // How much lower the total is, even with the extra unit of earnings.
  loss: Money,
  // The programs that pay less, with the largest loss first.
  causes: List<Change>,
  // The programs that pay more, since a benefit that they count has fallen.
  offsets: List<Change>,
  // The lowest earnings past the drop at which the total is at least what it was before.
  recovers_at: Int,
}

// Whether an income limit was crossed. If not, withdrawals alone took more than the raise.
pub fn Drop.is_sudden(self) -> Bool {
  @causes.any(change => change.reason == :income_limit)
    or @offsets.any(change => change.reason == :income_limit)
}

// Returns the take-home at `size` whole incomes from `lowest` up, and the drops between them.
pub fn totals_and_drops(plan: Plan, lowest: Earnings, size: Size) -> (List<Money>, List<Drop>) {
  require lowest + size <= max_figure + 1
  tested claim every drop in result.1 {
    Changes { falls: drop.causes, rises: drop.offsets } == changes_after(plan, drop.earnings)
  }

  curve = curve_of(plan, lowest, size)
  recovered = recoveries(plan, lowest, curve.totals, curve.falls)
  var drops = List<Drop>()
  drops.reserve_exact(curve.falls.size)
  explain_falls(plan, lowest, curve, (fall, take changes) => {
    at = curve.falls[fall]
    drops.push(Drop {
      earnings: lowest + at,
      loss: curve.totals[at] - curve.totals[at + 1],
      causes: changes.falls,
      offsets: changes.rises,
      recovers_at: recovered[fall],
    })
  })

  (curve.totals, drops)
}

// Calls `report` for each of the curve's falls in turn, with its position among them.
fn explain_falls(plan: Plan, lowest: Earnings, curve: Curve, report: fn(Size, take Changes)) {
  var done: Size = 0
  for slide in curve.slides {
    for fall in done..slide.from {
      report(fall, changes_after(plan, lowest + curve.falls[fall]))
    }

    slide.explain(plan, curve.falls, report)
    done = slide.to
  }

  for fall in done..curve.falls.size {
    report(fall, changes_after(plan, lowest + curve.falls[fall]))
  }
}

// There's one drop for each step down, with its size, and they're in order.
pub spec fn reports_every_fall(drops: [Drop], lowest: Int, totals: [Money]) -> Bool {
  (every at in 0..totals.size - 1 {
    if totals[at + 1] < totals[at] {
      any drop in drops { drop.earnings == lowest + at }
    }
  })
    and (every drop in drops {
      at = drop.earnings - lowest
      0 <= at < totals.size - 1
        and drop.loss > 0
        and drop.loss.units == totals[at].units - totals[at + 1].units
    })
    and every i in 1..drops.size { drops[i - 1].earnings < drops[i].earnings }
}

pub spec fn has_first_recoveries(drops: [Drop], plan: Plan) -> Bool {
  every drop in drops { is_recovery(plan, drop.earnings, drop.recovers_at) }
}
