// The limits on the size of a household and of a scheme.
import cliffs { Amount, Figure, Household, Money, PerPerson, Program, Scheme, Withdrawal }

fn per_child(child: Amount, base: Amount = 0) -> Figure { :per_person(PerPerson { base, child }) }

// The income that housing counts hovers at its threshold for as long as topup lasts, so a search
// can't skip any of that.
fn hovering_scheme() -> Scheme {
  Scheme.new([
    Program { name: "grant", amount: :flat(50), income_limit: :flat(20_000) },
    Program {
      name: "child",
      amount: per_child(300),
      withdrawals: List.filled_by(1000, n => Withdrawal {
        above: :flat(Money(50 * n)),
        rate: 0.125,
      }),
    },
    Program {
      name: "topup",
      amount: per_child(1000, base: 5000),
      withdrawals: [Withdrawal { above: :flat(0), rate: 1 }],
      counts: ["child"],
    },
    Program {
      name: "housing",
      amount: :flat(6000),
      withdrawals: [Withdrawal { above: per_child(1000, base: 5000), rate: 0.65 }],
      counts: ["child", "topup"],
    },
  ])
}

test "a visitor who enters 760,000 children can't tie up a survey" {
  visitor = Household { children: 760_000 }
  expect cliffs.survey(hovering_scheme(), visitor, 0, 60_000) fails :too_many_people
}
