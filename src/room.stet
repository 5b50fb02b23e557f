// How many patients the caps and bans leave room for, in meeting a target.
import ./study {
  Cap, Cell, Cohort, Study, allowed_cells, applies, avoids, cap_on, is_forbidden, is_inside,
}

const default_cap = 100_000

pub spec fn patients_in(cohorts: [Cohort], cell: Cell) -> Int {
  claim result >= 0

  cohorts.sum(cohort => if cohort.cell == cell { cohort.size } else { 0 })
}

// The combination could take `added` patients on top of those that are planned.
pub spec fn has_room(study: Study, cell: Cell, added: Int) -> Bool {
  total = patients_in(study.enrollment().cohorts, cell) + added
  is_inside(study.enrollment().level_counts, cell)
    and avoids(study.bans, cell)
    and (every cap in study.caps {
      if applies(cap, cell) { total <= cap.size }
    })
    and (total <= 100_000 or any cap in study.caps { applies(cap, cell) })
}

// Adding all of these breaks no cap or ban.
pub spec fn is_allowed(study: Study, added: [Cohort]) -> Bool {
  every cohort in added {
    has_room(study, cohort.cell, patients_in(added, cohort.cell))
  }
}

// Each of these is whole batches, unless its combination has no room to finish the last one.
pub spec fn is_in_batches(study: Study, added: [Cohort]) -> Bool {
  every cohort in added {
    part = cohort.size % study.batch
    part == 0 or not has_room(study, cohort.cell, cohort.size - part + study.batch)
  }
}

// After adding these, no combination could take another patient.
pub spec fn leaves_no_room(study: Study, added: [Cohort]) -> Bool {
  every cell: Cell { not has_room(study, cell, patients_in(added, cell) + 1) }
}

// Returns what fills each allowed combination to its cap, by site, then treatment, then period.
pub fn filling(study: Study) -> List<Cohort> {
  claim leaves_no_room(study, result)

  enrollment = study.enrollment()
  planned = totals(enrollment.cohorts)
  cells = allowed_cells(enrollment.level_counts, study.bans).sorted_by(cell => place(cell))

  var cohorts = List<Cohort>()
  for index, cell in cells {
    invariant every done in cells[..index] {
      not has_room(study, done, patients_in(cohorts, done) + 1)
    }

    room = room_in(study.caps, planned, cell)
    if room > 0 { cohorts.push(Cohort { cell, size: Int(room) }) }
  }

  cohorts
}

pub fn in_order(cohorts: [Cohort]) -> List<Cohort> {
  cohorts.sorted_by(cohort => place(cohort.cell))
}

fn place(cell: Cell) -> (Size, Size, Size) { (cell.site, cell.treatment, cell.period) }

pub fn check_allowed(study: Study, added: [Cohort]) -> Bool {
  claim if result { is_allowed(study, added) }

  enrollment = study.enrollment()
  counts = enrollment.level_counts
  planned = totals(enrollment.cohorts)
  wanted = totals(added)
  added.all(cohort => {
    cell = cohort.cell
    cell.site < counts.site
      and cell.treatment < counts.treatment
      and cell.period < counts.period
      and not is_forbidden(study.bans, cell)
      and (wanted.get(cell) else 0) <= room_in(study.caps, planned, cell)
  })
}

pub fn check_batches(study: Study, added: [Cohort]) -> Bool {
  claim if result { is_in_batches(study, added) }

  planned = totals(study.enrollment().cohorts)
  added.all(cohort => {
    part = cohort.size % study.batch
    part == 0 or room_in(study.caps, planned, cohort.cell) - cohort.size < study.batch - part
  })
}

// The result is negative for a combination that's planned over its cap.
fn room_in(caps: [Cap], planned: Map<Cell, i128>, cell: Cell) -> i128 {
  i128(cap_on(caps, cell) else default_cap) - (planned.get(cell) else 0)
}

// Groups that share a combination can add up to more than an Int holds.
fn totals(cohorts: [Cohort]) -> Map<Cell, i128> {
  claim every cell: Cell { (result.get(cell) else 0) == patients_in(cohorts, cell) }

  var sums = Map<Cell, i128>()
  for index, cohort in cohorts {
    invariant every cell: Cell {
      (sums.get(cell) else 0) == patients_in(cohorts[..index], cell)
    }

    sums.get_or_insert(cohort.cell, 0) += cohort.size
  }

  sums
}
