// Works out a household's combined benefits at every income, and finds the places where a raise
// would leave it worse off.
//
// Make a Scheme once from the agency's programs, and then ask about any number of households. All
// figures have to be for the same period, such as a year.

pub module

must not panic

import ./core/changes
import ./core/drops { are_the_drops, totals_and_drops }
import ./core/money
import ./core/program as programs
import ./core/scheme as schemes

pub type Table = programs.Table

pub type Money = money.Money
pub type Amount = money.Amount
pub type Rate = money.Rate

pub type Program = programs.Program
pub type Withdrawal = programs.Withdrawal
pub type Figure = programs.Figure
pub type PerPerson = programs.PerPerson
pub type Household = programs.Household
pub type HouseholdError = programs.HouseholdError

pub type Scheme = schemes.Scheme
pub type SchemeError = schemes.SchemeError
pub type Link = schemes.Link

pub type Drop = drops.Drop
pub type Change = changes.Change
pub type Reason = changes.Reason

// The highest earnings that can be asked about.
pub const max_earnings = money.max_figure

pub type EarningsError = out_of_range(Int) | backwards

EarningsError is Shown {
  fn text(self) -> Text {
    match self {
      :out_of_range(earnings) =>
        "earnings of {earnings} aren't from 0 to {max_earnings.with_commas()}"
      :backwards => "the lowest earnings are above the highest"
    }
  }
}

pub data Payment { program: Text, amount: Amount }

// `payments` has every program, in the scheme's order, including those that pay nothing.
pub data Assessment { take_home: Money, payments: List<Payment> }

// Works out what a household gets at one income, with no vector code.
pub fn assess(scheme: Scheme, household: Household, earnings: Int) -> Assessment
    fails HouseholdError | EarningsError {
  claim terminates
  claim succeeds == (0 <= earnings <= max_earnings and scheme.accepts(household))
  claim if fails HouseholdError(problem) { schemes.is_true_refusal(problem, scheme, household) }
  claim if fails EarningsError(problem) { is_true_of(problem, earnings, earnings) }
  claim if succeeds {
    plan = schemes.plan_for(scheme, household)
    result.take_home.units == plan.total_at(earnings)
      and result.payments.size == plan.entries.size
      and every at, payment in result.payments {
        payment.program == plan.entries[at].name
          and payment.amount.units == plan.paid_at(earnings, at)
      }
  }

  check_earnings(earnings)
  plan = schemes.plan_for(scheme, household)
  paid = plan.payments(earnings)

  Assessment {
    take_home: plan.take_home(earnings, paid),
    payments: List.filled_by(paid.size, at => Payment {
      program: plan.entries[at].name,
      amount: paid[at],
    }),
  }
}

pub data Survey {
  lowest: Int,
  // `take_home[n]` is the household's total at earnings of `lowest + n`.
  take_home: List<Money>,
  // Every step of the curve that lowers the total, sudden or not, from the lowest earnings up.
  drops: List<Drop>,
}

// The drops that lose 10.00 or more, or in which an income limit started or stopped a payment.
pub fn Survey.sudden_drops(self) -> List<Drop> { @drops.filter(drop => drop.is_sudden()) }

// Works out what a household gets at every whole income from `lowest` to `highest`, inclusive.
pub fn survey(scheme: Scheme, household: Household, lowest: Int, highest: Int) -> Survey
    fails HouseholdError | EarningsError {
  claim terminates
  claim succeeds == (0 <= lowest <= highest <= max_earnings and scheme.accepts(household))
  claim if fails HouseholdError(problem) { schemes.is_true_refusal(problem, scheme, household) }
  claim if fails EarningsError(problem) { is_true_of(problem, lowest, highest) }

  // The curve and the drops are those of the plain calculation. proved.stet says so in terms of
  // `assess`.
  claim if succeeds {
    plan = schemes.plan_for(scheme, household)
    result.lowest == lowest
      and result.take_home.size == highest - lowest + 1
      and plan.has_totals(lowest, result.take_home)
      and are_the_drops(result.drops, plan, lowest, highest)
  }

  check_earnings(lowest)
  check_earnings(highest)
  if lowest > highest { fail EarningsError.backwards }
  plan = schemes.plan_for(scheme, household)

  (take_home, found) = totals_and_drops(plan, lowest, highest)
  Survey { lowest, take_home, drops: found }
}

fn check_earnings(earnings: Int) fails EarningsError {
  claim succeeds == (0 <= earnings <= max_earnings)

  if earnings < 0 or earnings > max_earnings { fail :out_of_range(earnings) }
}

spec fn is_true_of(problem: EarningsError, lowest: Int, highest: Int) -> Bool {
  match problem {
    :out_of_range(earnings) =>
      (earnings == lowest or earnings == highest) and not (0 <= earnings <= 1_000_000_000)
    :backwards => lowest > highest
  }
}
