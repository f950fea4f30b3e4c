// Times surveys of the demo's programs, beside the plain calculation of the same curve.
import cliffs { Household, Scheme }
import extra/timing
import ../core/planner { plan_for }
import ../demo/programs

fn main() {
  scheme = Scheme.new(programs.all())
  family = Household { adults: 1, children: 2 }
  plan = plan_for(scheme, family)
  ranges = [(0, 200_000), (0, 15_000), (16_000, 21_000)]

  for (lowest, highest) in ranges {
    range = timing.inputs([(lowest, highest)])
    report = timing.run((edit bench) => {
      bench.time("plain curve", range, ((from, to)) => {
        List.filled_by(to - from + 1, n => plan.take_home(from + n, plan.payments(from + n)))
      })

      bench.time("survey", range, ((from, to)) => cliffs.survey(scheme, family, from, to))
    })

    drops = cliffs.survey(scheme, family, lowest, highest).drops.size
    Console.print("From {lowest} to {highest}, with {drops} drops")
    Console.print(report.comparison_text("plain curve"))
  }
}
