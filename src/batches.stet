// Rounds the sizes of suggested groups to whole batches. A cap always outranks a batch.
import ./study { Cohort, GroupSize, Pattern, Study }

fn rounded_down(patients: Int, batch: GroupSize) -> Int { patients - patients % batch }

// Returns none if that would be more than `most`.
pub fn rounded_up(patients: GroupSize, batch: GroupSize, most: Int) -> GroupSize? {
  if patients > rounded_down(most, batch) { return none }
  GroupSize(patients.round_up(batch))
}

// The total after rounding up each cohort, whatever the caps.
pub fn rounded_total(cohorts: [Cohort], batch: GroupSize) -> i128 {
  cohorts.sum(cohort => i128(cohort.size.ceil_div(batch)) * i128(batch))
}

// Rounds each cohort down, and leaves out those that have less than a batch.
pub fn whole_batches(cohorts: [Cohort], batch: GroupSize) -> List<Cohort> {
  cohorts.filter_map(cohort => {
    Cohort { ..cohort, size: try GroupSize.of(rounded_down(cohort.size, batch)) }
  })
}

// What rounding each cohort down would leave over.
pub fn parts(cohorts: [Cohort], batch: GroupSize) -> List<Cohort> {
  cohorts.filter_map(cohort => Cohort { ..cohort, size: try GroupSize.of(cohort.size % batch) })
}

// The combinations whose caps are too small for even one batch.
pub fn cramped(study: Study) -> List<Pattern> {
  study.caps.filter(cap => cap.size < study.batch).map(cap => cap.pattern)
}

// The size of an untangling group: `median` rounded up, or as many batches as the cap allows. If it
// allows none, the batch size is ignored.
pub fn untangling_size(median: GroupSize, batch: GroupSize, cap: GroupSize) -> GroupSize {
  claim result <= cap
  claim if batch <= cap { result % batch == 0 } else { result == min(median, cap) }

  // It has no batch too many, and is only short of the median if another batch wouldn't fit.
  claim result - batch < median
  claim result >= median or result + batch > cap

  most = GroupSize.of(rounded_down(cap, batch)) else return min(median, cap)
  rounded_up(median, batch, most) else most
}

test "an untangling group is rounded up, but never past its cap" {
  expect untangling_size(each(21, 25, 30), 10, each(30, 1000)) == 30
  expect untangling_size(each(21, 40), 10, 29) == 20
  expect untangling_size(40, 10, 9) == 9 and untangling_size(4, 10, 9) == 4
}
