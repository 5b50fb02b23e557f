type Small = Int where -3 <= it <= 3
type Row = [Small; 4]

fn vector_of(values: [Int]) -> Vector {
  Vector(List.filled_by(values.size, column => Entry { column, value: whole(values[column]) }))
}

fn sparse(row: Row) -> Vector { vector_of(row.map(value => Int(value))) }

fn dot(values: [Int], numbers: [Integer]) -> Integer {
  var sum = whole(0)
  for index, value in values { sum = sum.add(numbers[index].mul_int(value)) }
  sum
}

test "expresses a target in fractions, and skips a row that adds nothing" {
  rows = [vector_of([2, 2, 0]), vector_of([1, 1, 0]), vector_of([0, 3, 3])]
  expect express(vector_of([1, 0, -1]), rows, 3)
    == Solution { numerators: [whole(3), whole(0), whole(-2)], denominator: whole(6) }
  expect express(vector_of([1, 0, 0]), rows, 3) is none
}

// Exactly one of these exists, and each can be checked without elimination.
test "a target is a combination of the rows, or some x tells it from them" (
  rows: List<Row>,
  target: Row,
) {
  if express(sparse(target), rows.map(sparse), 4) is some(found) {
    expect found.denominator.sign() == 1
    for column in 0..4 {
      expect dot(rows.map(row => Int(row[column])), found.numerators)
        == found.denominator.mul_int(target[column])
    }

    return
  }

  var echelon = Echelon(4)
  for row in rows { _ = echelon.add(sparse(row)) }
  x = echelon.solve(unit(echelon.reduce(sparse(target)).entries[0].column), 4).numerators
  expect rows.all(row => dot(row.map(value => Int(value)), x).is_zero())
  expect not dot(target.map(value => Int(value)), x).is_zero()
}

test "numbers grow past 64 bits without rounding" {
  // Each x is 1,000 times the next.
  var echelon = Echelon(30)
  for column in 0..30 {
    _ = echelon.add(vector.combine(whole(1), unit(column), whole(-1000), unit(column + 1)))
  }

  expect echelon.solve(unit(30), 31).numerators[0] == whole(1000).pow(30)
}
