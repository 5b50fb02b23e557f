import ./problem { reachable_problem }
import ./target_samples { TargetTrial }

type FewSteps = Int where 0 <= it <= 6

test "a descent that runs out of steps still has sizes that meet the goals, and a true bound" (
  sample: TargetTrial,
  steps: FewSteps,
) {
  problem = reachable_problem(sample.text())
  found = solve(problem, :thorough, steps)
  expect slopes.exact(problem, found.sizes).all(slope => slope.slack >= 0.0)
  expect found.lower_bound <= solve(problem, :thorough).sizes.sum() * (1.0 + 1e-9)
}
