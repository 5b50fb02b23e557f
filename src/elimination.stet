// Gaussian elimination in whole numbers. Rows are scaled and never divided, so nothing is rounded.
import big { Integer }
import ./fraction { divide_exactly, gcd, whole }
import ./vector { Entry, Vector, unit }

// Rows that each begin at a different column, which is called that row's pivot. Only the columns
// before `width` can be pivots. Any others are carried along, as the right side of an equation is.
pub type Echelon { width: Size, rows: List<Vector?> }

// The numbers `numerators[i] / denominator`. The denominator is positive.
pub data Solution { numerators: List<Integer>, denominator: Integer }

pub fn Echelon.new(width: Size) -> Echelon { Echelon { width, rows: List.filled(width, none) } }

fn Echelon.row_at(self, column: Size) -> read Vector? {
  if column < @width { @rows[column] } else { none }
}

// Clears every pivot column of `start`, and returns the direction of what's left. That's zero
// exactly when `start` is a combination of the rows.
pub fn Echelon.reduce(self, take start: Vector) -> Vector {
  var rest = start, at = 0
  while rest.entries.get(at) is some(entry) {
    row = @row_at(entry.column) else {
      at += 1
      continue
    }

    // Finding a common factor of long numbers is the slowest step. A short pivot adds few digits,
    // so after one of those it can wait.
    is_short = row.entries[0].value.to_int() is not none
    rest = if is_short { rest.cleared(row) } else { rest.eliminate(row) }
  }

  rest.direction()
}

// Returns the new pivot, or none if the row follows from the others and so isn't kept.
pub fn Echelon.add(edit self, take row: Vector) -> Size? {
  rest = @reduce(row)
  pivot = (try rest.entries.first()).column
  if pivot >= @width { return none }
  @rows[pivot] = rest
  pivot
}

// Returns the x that makes every row times x zero, given its values in the columns that aren't
// pivots. x has `size` numbers, which has to cover the columns that are carried along.
pub fn Echelon.solve(self, given: Vector, size: Size) -> Solution {
  var numerators = List.filled(size, whole(0)), denominator = whole(1)
  for entry in given.entries { numerators[entry.column] = entry.value }

  for pivot in reverse 0..@width {
    row = @row_at(pivot) else continue
    var sum = whole(0)
    for entry in row.entries[1..] { sum = sum.add(entry.value.mul(numerators[entry.column])) }
    if sum.is_zero() { continue }

    common = gcd(sum, row.entries[0].value)
    scale = divide_exactly(row.entries[0].value, common)
    if scale != whole(1) {
      for edit numerator in numerators { numerator = numerator.mul(scale) }
      denominator = denominator.mul(scale)
    }

    numerators[pivot] = divide_exactly(sum, common).neg()
  }

  Solution { numerators, denominator }
}

// Returns multiples of `rows` that add up to `target`, or none if there aren't any. A row that
// follows from earlier ones gets zero. Every column has to be below `width`.
pub fn express(target: Vector, rows: [Vector], width: Size) -> Solution? {
  // Each vector carries a 1 in a column of its own, which records how much of it has been used.
  var echelon = Echelon(width)
  for index, row in rows { _ = echelon.add(row.plus(unit(width + 1 + index))) }

  rest = echelon.reduce(target.plus(unit(width)))
  if rest.entries[0].column < width { return none }
  var numerators = List.filled(rows.size, whole(0))
  for entry in rest.entries[1..] { numerators[entry.column - width - 1] = entry.value.neg() }
  Solution { numerators, denominator: rest.entries[0].value }
}
