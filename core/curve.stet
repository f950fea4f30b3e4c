// Works out the take-home curve, a stretch at a time, and notes where it falls.
import masks
import ./fill { Scratch, push_stretch }
import ./money { Money }
import ./plan { Earnings, Plan }
import ./slide { Slide, is_worth_a_slide }
import ./stretch { Walker, most_programs }
import ./vector

// Finding a stretch takes about as long as working out all of the programs at this many incomes.
const short_stretch = 64

// Stretches stay short where an income hovers at a limit, or rounding is magnified by a long chain.
// After this many in a row, all of the programs are worked out for a block of incomes.
const patience = 8
const smallest_block = 512
const largest_block = 16_384

// `falls` has the position of each total that's higher than the next. Both it and `slides` are in
// order.
pub data Curve { totals: List<Money>, falls: List<Size>, slides: List<Slide> }

// Works out the take-home at `size` whole incomes, from `lowest` up.
pub fn curve_of(plan: Plan, lowest: Earnings, size: Size) -> Curve {
  require lowest + size <= 3_000_000_000
  tested claim result.totals == plain_totals(plan, lowest, size)
  tested claim result.falls == plain_falls(result.totals)

  var totals = List<Money>(), falls = List<Size>(), slides = List<Slide>()
  if plan.entries.size > most_programs {
    push_block(plan, lowest, size, edit totals, edit falls)
    return Curve { totals, falls, slides }
  }

  var walker = Walker.new(plan), scratch = Scratch {}
  var short_ones = 0, block: Size = smallest_block
  totals.reserve_exact(size + vector.lanes)  // A last row may be pushed whole, and then cut.
  while totals.size < size {
    start = totals.size
    walker.move_to(plan, lowest + start, size - start)
    if walker.stretch.size >= short_stretch {
      (short_ones, block) = (0, smallest_block)
    } else {
      short_ones += 1
    }

    if short_ones > patience {
      push_block(plan, lowest, min(block, size - start), edit totals, edit falls)
      block = min(2 * block, largest_block)
      continue
    }

    push_stretch(walker.stretch, edit scratch, edit totals)
    if start > 0 and totals[start] < totals[start - 1] { falls.push(start - 1) }
    if walker.stretch.may_fall {
      from = falls.size
      push_falls(totals, start, edit falls)
      if is_worth_a_slide(walker.stretch, falls.size - from) {
        slides.push(Slide { stretch: walker.stretch, start, from, to: falls.size })
      }
    }
  }

  Curve { totals, falls, slides }
}

// Works out every program at the next `count` incomes, with no stretches.
fn push_block(
  plan: Plan,
  lowest: Earnings,
  count: Size,
  edit totals: List<Money>,
  edit falls: List<Size>,
) {
  start = totals.size
  totals.grow_by(count, 0)
  vector.fill_curve(plan, lowest + start, edit totals[start..])
  push_falls(totals, max(start - 1, 0), edit falls)
}

simd fn push_falls(totals: [Money], from: Size, edit falls: List<Size>) {
  var at = from
  while at + 32 < totals.size {
    var fallen = u64(masks.bitmask_x32(k => totals[at + k + 1] < totals[at + k]))
    while fallen != 0 {
      falls.push(at + masks.first_set_bit(fallen))
      fallen = masks.clear_first_set_bit(fallen)
    }

    at += 32
  }

  for last in at..totals.size - 1 {
    if totals[last + 1] < totals[last] { falls.push(last) }
  }
}

fn plain_totals(plan: Plan, lowest: Earnings, size: Size) -> List<Money> {
  List.filled_by(size, n => plan.take_home(lowest + n, plan.payments(lowest + n)))
}

fn plain_falls(totals: [Money]) -> List<Size> {
  var falls = List<Size>()
  for at in 0..totals.size - 1 {
    if totals[at + 1] < totals[at] { falls.push(at) }
  }

  falls
}
