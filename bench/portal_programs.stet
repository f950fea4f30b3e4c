// A dozen yearly programs. Half of them count other benefits, up to three deep.
import cliffs { Amount, Figure, PerPerson, Program, Scheme, Tax, Threshold, Withdrawal }
import ../tests/helpers { rate_above }

fn per_person(base: Amount, adult: Amount, child: Amount) -> Figure {
  :per_person(PerPerson { base, adult, child })
}

pub fn all() -> List<Program> {
  [
    Program {
      name: "Cash support",
      amount: per_person(2400, 1500, 900),
      income_limit: per_person(11_000, 3000, 2500),
      withdrawals: [rate_above(0.25, 2400), rate_above(0.4, 8000)],
    },
    Program {
      name: "Child benefit",
      amount: per_person(0, 0, 1450.8),
      withdrawals: [rate_above(0.05, 60_000), rate_above(0.125, 90_000)],
    },
    Program {
      name: "Work credit",
      amount: :by_children([600, 3995, 6604, 7430]),
      income_limit: :by_children([17_640, 46_560, 52_918, 56_838]),
      withdrawals: [
        Withdrawal { above: :by_children([9800, 21_560]), rate: 0.1598 },
        rate_above(0.2106, 32_000),
      ],
    },
    Program {
      name: "Health cover",
      amount: per_person(0, 3100, 0),
      income_limit: per_person(13_000, 7100, 7100),
    },
    Program {
      name: "Children's health cover",
      amount: per_person(0, 0, 1800),
      income_limit: per_person(24_000, 13_000, 13_000),
    },
    Program {
      name: "Premium credit",
      amount: :by_size([3600, 6200, 7400, 8600]),
      income_limit: per_person(38_000, 20_500, 15_000),
      withdrawals: [rate_above(0.04, 25_000), rate_above(0.06, 45_000), rate_above(0.085, 70_000)],
    },
    Program {
      name: "Food support",
      amount: :by_size([3490, 6420, 9190, 11_670, 13_860, 16_630]),
      income_limit: per_person(12_300, 6700, 6700),
      withdrawals: [rate_above(0.24, 7000)],
      counts: ["Cash support"],
    },
    Program {
      name: "Housing aid",
      amount: :by_size([5200, 6400, 7900, 9200, 10_400]),
      income_limit: :by_size([33_000, 38_000, 43_000, 47_500, 51_000]),
      withdrawals: [rate_above(0.2, 9000), rate_above(0.3, 18_000)],
      counts: ["Cash support", "Food support"],
    },
    Program {
      name: "Childcare",
      amount: :by_children([0, 4800, 8100, 9900]),
      income_limit: per_person(30_000, 9000, 9000),
      withdrawals: [rate_above(0.07, 24_000), rate_above(0.25, 41_000), rate_above(0.12, 45_000)],
      counts: ["Child benefit"],
    },
    Program {
      name: "Heating grant",
      amount: :by_size([520, 610, 700, 790]),
      income_limit: per_person(16_000, 7700, 7700),
      counts: ["Cash support", "Housing aid"],
    },
    Program {
      name: "Local tax relief",
      amount: per_person(1100, 250, 120),
      withdrawals: [Withdrawal { above: per_person(19_000, 4000, 3500), rate: 0.2 }],
      counts: ["Work credit", "Housing aid"],
    },
    Program {
      name: "School meals",
      amount: per_person(0, 0, 880),
      income_limit: per_person(17_500, 9500, 9500),
      withdrawals: [Withdrawal { above: per_person(12_300, 6700, 6700), rate: 0.03 }],
      counts: ["Cash support", "Child benefit"],
    },
  ]
}

// The same programs, with a minimum on each that's withdrawn. Two of those have no limit.
pub fn with_minimums() -> List<Program> {
  var programs = all()
  for edit program in programs {
    if not program.withdrawals.is_empty() { program.minimum = :by_size([276, 276, 120.5]) }
  }

  programs
}

// Adds two taxes to either list. One counts other income and a benefit, and four programs deduct
// both.
pub fn taxed_scheme(take programs: List<Program>) -> Scheme {
  payroll = Tax {
    name: "Payroll tax",
    thresholds: [rate_above(0.0765, 0), rate_above(0.0145, 140_000)],
  }

  income = Tax {
    name: "Income tax",
    thresholds: [
      Threshold { above: per_person(0, 13_000, 0), rate: 0.1 },
      Threshold { above: per_person(0, 24_000, 0), rate: 0.12 },
      Threshold { above: per_person(0, 58_000, 0), rate: 0.22 },
      Threshold { above: per_person(0, 110_000, 0), rate: 0.24 },
      Threshold { above: per_person(0, 550_000, 0), rate: 0.37 },
    ],
    counts_other_income: true,
    counts: ["Cash support"],
  }

  for edit program in programs {
    if program.name is "Food support" | "Housing aid" | "Childcare" | "Local tax relief" {
      program.deducts = [payroll.name, income.name]
    }
  }

  Scheme.new(programs, [payroll, income])
}
