import ./fraction { whole }

// Two sites that swap treatments between two periods.
fn crossover() -> Design {
  Design {
    level_counts: ByFactor { site: 2, treatment: 2, period: 2 },
    cells: [
      Cell { site: 0, treatment: 0, period: 0 },
      Cell { site: 0, treatment: 1, period: 1 },
      Cell { site: 1, treatment: 1, period: 0 },
      Cell { site: 1, treatment: 0, period: 1 },
    ],
  }
}

fn difference() -> Comparison {
  Comparison { numerators: [-1, 1].map(whole), denominator: whole(1) }
}

fn accepts(numerators: [Int], denominator: Int) -> Bool {
  weights = Weights { numerators: numerators.map(whole), denominator: whole(denominator) }
  check_weights(crossover(), difference(), weights)
}

test "weights pass only if they cancel sites and periods, and leave the comparison" {
  expect accepts([-1, 1, 1, -1], 2)
  expect not accepts([-1, 1, 0, 0], 1)   // The periods remain.
  expect not accepts([-1, 0, 1, 0], 1)   // The sites remain.
  expect not accepts([-1, 1, 1, -1], 1)  // This is twice the comparison.
  expect not accepts([0, 0, 0, 0], 0)
  expect not accepts([-1, 1, 1, -1, 5], 2)
}

test "a tangle passes only if it moves the comparison and no group" {
  first_period = Design { ..crossover(), cells: crossover().cells.filter(cell => cell.period == 0) }
  tangle = Tangle {
    site: [0, -1].map(whole),
    treatment: [0, 1].map(whole),
    period: [0, 0].map(whole),
  }

  expect check_tangle(first_period, difference(), tangle)
  expect not check_tangle(crossover(), difference(), tangle)

  // No group shows this one, but it moves both treatments alike.
  overall = Tangle { ..tangle, site: [-1, -1].map(whole), treatment: [1, 1].map(whole) }
  expect not check_tangle(first_period, difference(), overall)
}
