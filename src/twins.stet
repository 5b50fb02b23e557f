// Two sites are twins if they have the same planned groups and the same room, and so are two
// periods. A plan is just as good with twins swapped, so a search only has to try one of them.
import ./problem { Problem }
import ./room { in_order }
import ./study { Cell, Cohort, Factor, GroupSize }

// What one level has, with the level itself left out of each combination.
data Profile { planned: List<Cohort> = [], room: List<Cohort> = [] }

fn profiles(problem: Problem, factor: Factor) -> List<Profile> {
  var found = List.filled(problem.columns.counts.of(factor), Profile {})
  for cohort in in_order(problem.planned) {
    found[cohort.cell.of(factor)].planned.push(without_level(cohort, factor))
  }

  for space in in_order(problem.room) {
    found[space.cell.of(factor)].room.push(without_level(space, factor))
  }

  found
}

fn without_level(take cohort: Cohort, factor: Factor) -> Cohort {
  cohort.cell.of(factor) = 0
  cohort
}

// The combinations with room that swapping twins could turn `cell` into, including itself.
pub fn alike(problem: Problem, cell: Cell) -> Set<Cell> {
  (sites, periods) = (profiles(problem, :site), profiles(problem, :period))
  Set.of(problem.room.map(space => space.cell).filter(other => {
    other.treatment == cell.treatment
      and sites[other.site] == sites[cell.site]
      and periods[other.period] == periods[cell.period]
  }))
}

// Leaves just enough room that if some whole batches of at most `most` patients would meet the
// goals, some still would. Otherwise even all that's left may not meet them.
pub fn narrowed(take problem: Problem, most: i128) -> Problem {
  require most >= 0

  batch = i128(problem.batch)
  batches = most / batch
  problem.room = problem.room.filter_map(space => {
    Cohort { ..space, size: try GroupSize.of(Int(min(i128(space.size), batches * batch))) }
  })

  for factor in [Factor.site, Factor.period] {
    // Each twin that's used takes a batch. One with no planned group takes two, since a lone group
    // there would only measure that level's own effect.
    var batches_taken = Map<Profile, i128>()
    is_kept = profiles(problem, factor).map(profile => {
      edit taken = batches_taken.get_or_insert(profile, 0)
      taken += if profile.planned.is_empty() { 2 } else { 1 }
      taken <= batches
    })

    problem.room.retain(space => is_kept[space.cell.of(factor)])
  }

  problem
}
