import ./problem { reachable_problem }
import ./target_samples { TargetTrial }

test "rough slopes are close to exact ones" (sample: TargetTrial, shares: [u8; 64]) {
  problem = reachable_problem(sample.text())
  sizes = List.filled_by(problem.room.size, index => {
    min(F64(shares[index]) / 4.0 + 0.25, F64(problem.room[index].size))
  })

  rough = RoughFit(problem).slopes(sizes)
  for goal, exact in slopes.exact(problem, sizes) {
    error = 1e-9 * max(1.0 - exact.slack, 1.0)
    expect (rough[goal].slack - exact.slack).abs() <= error
    for index, gain in exact.gains { expect (rough[goal].gains[index] - gain).abs() <= error }
  }
}
