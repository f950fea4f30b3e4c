// A household, and the reasons for which a scheme may refuse to work one out.
// `other_income` is whatever doesn't change with the earnings, such as a partner's wage or a
// pension.
import ./money { Amount, max_figure, max_taxed_benefits }

pub data Household { adults: Size = 1, children: Size = 0, other_income: Amount = 0 }

pub fn Household.size(self) -> Int { @adults + @children }

// With no limit, a visitor could multiply a scheme's figures until a search took minutes.
pub const most_people = 100

pub type HouseholdError =
  | nobody
  | figure_too_large(Text)
  | benefits_too_large
  | withdrawals_out_of_order(Text)
  | benefits_too_large_with_tax
  | thresholds_out_of_order(Text)
  | too_many_people

HouseholdError is Shown {
  fn text(self) -> Text {
    match self {
      :nobody => "the household has nobody in it"
      :figure_too_large(name) => {
        "a figure of {name} is over {max_figure.with_commas()} for this household"
      }
      :benefits_too_large => "the full amounts add up to over {max_figure.with_commas()}"
      :withdrawals_out_of_order(name) => {
        "the withdrawals of {name} aren't in rising order for this household"
      }
      :benefits_too_large_with_tax => {
        most = max_taxed_benefits / 100
        "the full amounts add up to over {most.with_commas()}, in a scheme with a tax"
      }
      :thresholds_out_of_order(name) => {
        "the thresholds of {name} aren't in rising order for this household"
      }
      :too_many_people => "the household has over {most_people} people in it"
    }
  }
}
