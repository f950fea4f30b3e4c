// Works out a household's benefits and taxes at every income, and finds the places where a raise
// would leave it worse off.
//
// Make a Scheme once from the agency's programs and taxes, and then ask about any number of
// households. All figures have to be for the same period, such as a year.

pub module

must not panic

import ./core/changes
import ./core/drops { are_the_drops, totals_and_drops }
import ./core/figure as figures
import ./core/household as households
import ./core/money
import ./core/plan { Earnings, Plan, benefits_before, charges_before }
import ./core/planner { is_true_refusal, plan_for }
import ./core/program as programs
import ./core/scheme as schemes
import ./core/scheme_error
import ./core/tax as taxes
import ./core/threshold as thresholds

pub type Money = money.Money
pub type Amount = money.Amount
pub type LargeAmount = money.LargeAmount
pub type Rate = money.Rate

pub type Household = households.Household
pub type HouseholdError = households.HouseholdError

pub type Figure = figures.Figure
pub type PerPerson = figures.PerPerson
pub type Table = figures.Table

pub type Program = programs.Program
pub type Withdrawal = thresholds.Withdrawal
pub type Tax = taxes.Tax
pub type Threshold = thresholds.Threshold

pub type Scheme = schemes.Scheme
pub type SchemeError = scheme_error.SchemeError
pub type Link = scheme_error.Link
pub type Deduction = scheme_error.Deduction

pub type Drop = drops.Drop
pub type Change = changes.Change
pub type Reason = changes.Reason

// The highest earnings that can be asked about.
pub const max_earnings = money.max_figure

pub type EarningsError = out_of_range(Int) | backwards

EarningsError is Shown {
  fn text(self) -> Text {
    match self {
      :out_of_range(earnings) =>
        "earnings of {earnings} aren't from 0 to {max_earnings.with_commas()}"
      :backwards => "the lowest earnings are above the highest"
    }
  }
}

pub data Payment { program: Text, amount: Amount }

pub data Charge { tax: Text, amount: LargeAmount }

// `payments` has every program and `charges` has every tax, in the scheme's order, including those
// that come to nothing.
pub data Assessment { take_home: Money, payments: List<Payment>, charges: List<Charge> = [] }

// The claims on `assess` and `survey` say 100, and not `most_people`, so that they check that
// constant against the rule.

// Works out what a household gets at one income, with no vector code.
pub fn assess(scheme: Scheme, household: Household, earnings: Int) -> Assessment
    fails HouseholdError | EarningsError {
  claim never panics
  claim terminates
  claim succeeds == (0 <= earnings <= max_earnings and scheme.accepts(household))
  claim if household.adults + household.children > 100 { fails HouseholdError(:too_many_people) }
  claim if fails HouseholdError(problem) { is_true_refusal(problem, scheme, household) }
  claim if fails EarningsError(problem) { is_true_of(problem, earnings, earnings) }
  claim if succeeds {
    plan = plan_for(scheme, household)
    result.take_home.units == plan.total_at(earnings)
      and are_listed(result.payments, result.charges, plan, earnings, plan.entries.size)
  }

  check_request(household, earnings, earnings)
  assessment_of(plan_for(scheme, household), earnings)
}

fn assessment_of(plan: Plan, earnings: Earnings) -> Assessment {
  claim result.take_home.units == plan.total_at(earnings)
  claim are_listed(result.payments, result.charges, plan, earnings, plan.entries.size)

  paid = plan.payments(earnings)
  var payments = List<Payment>(), charges = List<Charge>()
  payments.reserve_exact(paid.size)
  for at, entry in plan.entries {
    invariant are_listed(payments, charges, plan, earnings, at)

    if entry.rule.is_tax() {
      charges.push(Charge { tax: entry.name, amount: -paid[at] })
    } else {
      payments.push(Payment { program: entry.name, amount: paid[at] })
    }
  }

  Assessment { take_home: plan.take_home(earnings, paid), payments, charges }
}

// The lists have the programs and the taxes among the plan's first `count` entries.
internal spec fn are_listed(
  payments: [Payment],
  charges: [Charge],
  plan: Plan,
  earnings: Int,
  count: Int,
) -> Bool {
  require 0 <= count <= plan.entries.size

  (paying, charging) = (plan.positions(:program, count), plan.positions(:tax, count))
  payments.size == paying.size
    and charges.size == charging.size
    and payments.sum(payment => payment.amount.units) == benefits_before(plan, earnings, count)
    and charges.sum(charge => charge.amount.units) == charges_before(plan, earnings, count)
    and (every k, at in paying {
      payments[k].program == plan.entries[at].name
        and payments[k].amount.units == plan.paid_at(earnings, at)
    })
    and every k, at in charging {
      charges[k].tax == plan.entries[at].name
        and charges[k].amount.units == -plan.paid_at(earnings, at)
    }
}

pub data Survey {
  lowest: Int,
  // `take_home[n]` is the household's total at earnings of `lowest + n`.
  take_home: List<Money>,
  // Every step of the curve that lowers the total, sudden or not, from the lowest earnings up.
  drops: List<Drop>,
}

// The drops that lose 10.00 or more, or in which an income limit started or stopped a payment.
pub fn Survey.sudden_drops(self) -> List<Drop> { @drops.filter(drop => drop.is_sudden()) }

// Works out what a household gets at every whole income from `lowest` to `highest`, inclusive.
pub fn survey(scheme: Scheme, household: Household, lowest: Int, highest: Int) -> Survey
    fails HouseholdError | EarningsError {
  claim never panics
  claim terminates
  claim succeeds == (0 <= lowest <= highest <= max_earnings and scheme.accepts(household))
  claim if household.adults + household.children > 100 { fails HouseholdError(:too_many_people) }
  claim if fails HouseholdError(problem) { is_true_refusal(problem, scheme, household) }
  claim if fails EarningsError(problem) { is_true_of(problem, lowest, highest) }

  // The curve and the drops are those of the plain calculation. proved.stet says so in terms of
  // `assess`.
  claim if succeeds {
    plan = plan_for(scheme, household)
    result.lowest == lowest
      and result.take_home.size == highest - lowest + 1
      and plan.has_totals(lowest, result.take_home)
      and are_the_drops(result.drops, plan, lowest, highest)
  }

  check_request(household, lowest, highest)
  (take_home, found) = totals_and_drops(plan_for(scheme, household), lowest, highest)
  Survey { lowest, take_home, drops: found }
}

// Makes the refusals that don't depend on the scheme. Callers see their order: a household that's
// too large is told so whatever its earnings, but an empty one hears of bad earnings first.
fn check_request(household: Household, lowest: Int, highest: Int)
    fails HouseholdError | EarningsError {
  if household.size() > households.most_people { fail HouseholdError.too_many_people }
  check_earnings(lowest)
  check_earnings(highest)
  if lowest > highest { fail EarningsError.backwards }
  if household.size() == 0 { fail HouseholdError.nobody }
}

fn check_earnings(earnings: Int) fails EarningsError {
  claim succeeds == (0 <= earnings <= max_earnings)

  if earnings < 0 or earnings > max_earnings { fail :out_of_range(earnings) }
}

// The limit is written out, so that this checks `max_earnings`.
spec fn is_true_of(problem: EarningsError, lowest: Int, highest: Int) -> Bool {
  match problem {
    :out_of_range(earnings) =>
      (earnings == lowest or earnings == highest) and not (0 <= earnings <= 1_000_000_000)
    :backwards => lowest > highest
  }
}
