// Sparse vectors of whole numbers of any size.
import big { Integer }
import ./fraction { divide_exactly, gcd, whole }

pub data Entry { column: Size, value: Integer }

// The entries are in order of their columns, and none of them is zero.
pub type Vector { pub readonly entries: List<Entry> }

// Adds up any entries that share a column.
pub fn Vector.new(take entries: List<Entry>) -> Vector {
  entries.sort_by_int(entry => entry.column)
  var merged = List<Entry>()
  for entry in take entries {
    if edit merged.last() is some(last) and last.column == entry.column {
      last.value = last.value.add(entry.value)
    } else {
      merged.push(entry)
    }
  }

  merged.retain(entry => not entry.value.is_zero())
  Vector { entries: merged }
}

pub fn unit(column: Size) -> Vector { Vector { entries: [Entry { column, value: whole(1) }] } }

pub fn Vector.is_zero(self) -> Bool { @entries.is_empty() }

// Returns none where the vector is zero.
pub fn Vector.get(self, column: Size) -> read Integer? {
  entry = try @entries.get(@entries.partition_point(entry => entry.column < column))
  if entry.column == column { entry.value } else { none }
}

pub fn Vector.plus(self, other: Vector) -> Vector { combine(whole(1), self, whole(1), other) }

pub fn Vector.dot(self, values: [Integer]) -> Integer {
  var sum = whole(0)
  for entry in @entries { sum = sum.add(entry.value.mul(values[entry.column])) }
  sum
}

// Returns a * x + b * y.
pub fn combine(a: Integer, x: Vector, b: Integer, y: Vector) -> Vector {
  require not a.is_zero(), not b.is_zero()

  var entries = List<Entry>(), next = 0
  for left in x.entries {
    while y.entries.get(next) is some(right) and right.column < left.column {
      entries.push(Entry { column: right.column, value: b.mul(right.value) })
      next += 1
    }

    var value = a.mul(left.value)
    if y.entries.get(next) is some(right) and right.column == left.column {
      value = value.add(b.mul(right.value))
      next += 1
    }

    if not value.is_zero() { entries.push(Entry { column: left.column, value }) }
  }

  for right in y.entries[next..] {
    entries.push(Entry { column: right.column, value: b.mul(right.value) })
  }

  Vector { entries }
}

// Returns the smallest whole multiple of the vector that begins with a positive number. So two
// vectors have the same direction exactly when one is a multiple of the other.
pub fn Vector.direction(take self) -> Vector {
  first = @entries.first() else return self
  one = whole(1)
  var common = first.value.abs()
  for entry in @entries[1..] {
    if common == one { break }
    common = gcd(entry.value, common)
  }

  if first.value.negative { common = common.neg() }
  if common != one {
    for edit entry in @entries { entry.value = divide_exactly(entry.value, common) }
  }

  self
}

// Clears the column where `row` begins. The result is a multiple of this vector less a multiple of
// `row`.
pub fn Vector.cleared(take self, row: Vector) -> Vector {
  require not row.is_zero()

  pivot = row.entries[0]
  value = @get(pivot.column) else return self
  common = gcd(value, pivot.value)
  combine(divide_exactly(pivot.value, common), self, divide_exactly(value, common).neg(), row)
}

pub fn Vector.eliminate(take self, row: Vector) -> Vector { @cleared(row).direction() }

fn of(values: [Int]) -> Vector {
  Vector(List.filled_by(values.size, column => Entry { column, value: whole(values[column]) }))
}

expect combine(whole(2), of([1, 0, 3, 0]), whole(-3), of([0, 1, 2, 1])) == of([2, -3, 0, -3])
expect of([2, 0, -1]).dot([whole(5), whole(7), whole(3)]) == whole(7)
expect of([0, -4, 6]).direction() == of([0, 2, -3])
expect of([1, 3, 5]).eliminate(of([0, 6, 4])) == of([1, 0, 3])
expect Vector(of([0, 2]).entries + of([1, -2]).entries) == unit(0)
