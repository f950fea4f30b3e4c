import cliffs { Deduction, EarningsError, HouseholdError, Link, SchemeError }

test "a refusal says what's wrong, and with which program" {
  link = Link { program: "food", counts: "cash" }
  expect "{SchemeError.duplicate_name("food")}" == "two programs are named food"
  expect "{SchemeError.unknown_program(link)}" == "food counts cash, which isn't a program"
  expect "{SchemeError.counted_twice(link)}" == "food counts cash twice"
  expect "{SchemeError.circle(["food", "cash"])}"
    == "these programs count each other in a circle: food, cash"

  deduction = Deduction { program: "food", deducts: "payroll" }
  expect "{SchemeError.tax_name_taken("food")}"
    == "a tax is named food, and so is a program or another tax"
  expect "{SchemeError.unknown_tax(deduction)}" == "food deducts payroll, which isn't a tax"
  expect "{SchemeError.deducted_twice(deduction)}" == "food deducts payroll twice"
  expect "{SchemeError.circle_with_tax(["food", "payroll"])}"
    == "these programs and taxes count or deduct each other in a circle: food, payroll"
  expect "{SchemeError.tax_rates_too_high(["income", "payroll"])}"
    == "the highest rates of these taxes add up to over 90%: income, payroll"
  expect "{SchemeError.too_many_programs}" == "the scheme has over 10,000 programs and taxes"

  expect "{HouseholdError.nobody}" == "the household has nobody in it"
  expect "{HouseholdError.too_many_people}" == "the household has over 100 people in it"
  expect "{HouseholdError.benefits_too_large}" == "the full amounts add up to over 1,000,000,000"
  expect "{HouseholdError.figure_too_large("food")}"
    == "a figure of food is over 1,000,000,000 for this household"
  expect "{HouseholdError.withdrawals_out_of_order("food")}"
    == "the withdrawals of food aren't in rising order for this household"
  expect "{HouseholdError.benefits_too_large_with_tax}"
    == "the full amounts add up to over 50,000,000, in a scheme with a tax"
  expect "{HouseholdError.thresholds_out_of_order("payroll")}"
    == "the thresholds of payroll aren't in rising order for this household"

  expect "{EarningsError.out_of_range(-1)}" == "earnings of -1 aren't from 0 to 1,000,000,000"
  expect "{EarningsError.backwards}" == "the lowest earnings are above the highest"
}
