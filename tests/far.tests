import cliffs { Household, PerPerson, Program, Scheme }
import ../bench/portal_programs

// A search of every income on the way to the recovery would run past the limit on a test's steps.
test "a visitor who enters 60,000 children can't tie up a survey" {
  care = Program {
    name: "Nursery",
    amount: :per_person(PerPerson { child: 9000 }),
    income_limit: :flat(50_000),
  }

  scheme = Scheme.new(portal_programs.all() + [care])
  survey = cliffs.survey(scheme, Household { children: 60_000 }, 50_000, 50_001)
  expect survey.drops.map(drop => drop.recovers_at) == [741_098_411]
}
