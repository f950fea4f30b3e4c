// The yearly programs and tax of a made-up agency.
import cliffs { PerPerson, Program, Tax, Threshold, Withdrawal }

pub fn all() -> List<Program> {
  [
    Program {
      name: "Housing aid",
      amount: :by_size([4200, 5400, 6500, 7200]),
      withdrawals: [Withdrawal { above: :flat(16_000), rate: 0.65 }],
    },
    Program {
      name: "Food support",
      amount: :per_person(PerPerson { adult: 2400, child: 1900 }),
      income_limit: :per_person(PerPerson { base: 12_000, adult: 6500, child: 6500 }),
      withdrawals: [Withdrawal { above: :flat(12_000), rate: 0.24 }],
      counts: ["Cash support", "Child benefit"],
    },
    Program {
      name: "Cash support",
      amount: :per_person(PerPerson { base: 3000, adult: 2000, child: 1500 }),
      withdrawals: [
        Withdrawal { above: :flat(3000), rate: 0.3 },
        Withdrawal { above: :flat(10_000), rate: 0.5 },
      ],
    },
    Program {
      name: "Child benefit",
      amount: :per_person(PerPerson { child: 1200 }),
      withdrawals: [Withdrawal { above: :flat(60_000), rate: 0.125 }],
    },
    Program {
      name: "Childcare",
      amount: :by_children([0, 4500, 7800]),
      income_limit: :by_size([0, 36_000, 42_000, 48_000]),
    },
    Program {
      name: "Heating grant",
      amount: :flat(650),
      income_limit: :flat(20_000),
      counts: ["Cash support"],
    },
  ]
}

pub fn taxes() -> List<Tax> {
  [
    Tax {
      name: "Income tax",
      thresholds: [
        Threshold { above: :per_person(PerPerson { adult: 12_000 }), rate: 0.1 },
        Threshold { above: :per_person(PerPerson { adult: 45_000 }), rate: 0.2 },
      ],
      counts_other_income: true,
    },
  ]
}
