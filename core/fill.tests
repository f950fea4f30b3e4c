import ./samples

// A term whose income moves by a cent at a time, so that `units` is the rise in it.
fn expect_exact_losses(rate: Int, part: Int, first_rise: Int) {
  term = Term {
    entry: 0,
    paid: 0,
    income_step: 1,
    rate,
    part,
    links_from: 0,
    links_to: 0,
    counted: proof_only([]),
  }

  stretch = Stretch { plan: proof_only(Plan.new(0, [])) }
  var units = [0.0; lanes]
  for k in 0..lanes { units[k] = F64(first_rise + k) }
  for k, loss in to_floats(term).lost_at(units, stretch, [], proof_only(0)) {
    expect loss == F64(((first_rise + k) * rate + part).floor_div(10_000))
  }
}

test "a term is exact on both sides of a whole cent, up to the largest loss or gain" (_run: u8) {
  rate = 1 + samples.any_up_to(steepest - 1)
  largest = 1_000_000_000_000_000 / rate
  for rise in [largest - lanes, -largest, samples.any_up_to(largest - lanes)] {
    to_whole_cent = (-rise * rate).floor_mod(10_000)
    expect_exact_losses(rate, to_whole_cent, rise)
    expect_exact_losses(rate, (to_whole_cent - 1).floor_mod(10_000), rise)
  }
}
