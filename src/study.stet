// A planned study. Sites, treatments and periods are the three factors, and each of their values
// is a level. Everything here refers to a level by its position in `Study.names`.
import big { Integer }

pub table Factor | plural: Str {
  site           | "sites"
  treatment      | "treatments"
  period         | "periods"
}

pub data ByFactor<T> { site: T, treatment: T, period: T }

pub fn ByFactor.of(self, factor: Factor) -> edit T {
  match factor {
    :site => @site
    :treatment => @treatment
    :period => @period
  }
}

// A combination of one site, one treatment and one period.
pub type Cell = ByFactor<Size>

// The combinations that are marked as forbidden by one line. A factor that's none matches any
// level.
pub type Ban = ByFactor<Size?>

pub type GroupSize = Int where it >= 1
pub data Group { cell: Cell, size: GroupSize, line: Int }

// A sum of treatment effects, in which treatment t counts `numerators[t] / denominator` times.
pub data Comparison { numerators: List<Integer>, denominator: Integer }
pub data Question { title: Text, comparison: Comparison }

pub data Study {
  names: ByFactor<List<Text>>,
  groups: List<Group> = [],
  bans: List<Ban> = [],
  questions: List<Question> = [],
}

// All that a verdict depends on: a cell for each group, with no names or sizes.
pub data Design { level_counts: ByFactor<Size>, cells: List<Cell> }

pub fn Study.design(self) -> Design {
  Design {
    level_counts: ByFactor {
      site: @names.site.size,
      treatment: @names.treatment.size,
      period: @names.period.size,
    },
    cells: @groups.map(group => group.cell),
  }
}

pub fn Study.sizes(self) -> List<GroupSize> { @groups.map(group => group.size) }

pub fn is_forbidden(bans: [Ban], cell: Cell) -> Bool {
  bans.any(ban => Factor.all.all(factor => {
    ban.of(factor) is none or ban.of(factor) == cell.of(factor)
  }))
}

test "a ban covers a combination only if every level that it names matches" {
  bans: List<Ban> = [ByFactor { site: 1, treatment: none, period: 0 }]
  expect is_forbidden(bans, Cell { site: 1, treatment: each(0, 1), period: 0 })
  expect not is_forbidden(bans, Cell { site: 1, treatment: 0, period: 1 })
  expect not is_forbidden(bans, Cell { site: 0, treatment: 1, period: 0 })
}
