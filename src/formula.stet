// Reads the formula of a comparison, such as `1/2 Low + 1/2 High - Placebo`.
import big { Integer }
import ./fraction { Fraction, divide_exactly, lcm, whole }
import ./study { Comparison }
import ./words { Word }

pub table FormulaError | message: Str {
  malformed            | "expected spaces around each sign, as in: compare 1/2 Low + 1/2 High - Placebo"
  bad_coefficient      | "expected a sign with spaces around it, or a number such as 2, 0.5 or 1/3"
  unbalanced           | "a comparison's coefficients have to add up to 0, as in: compare Drug - Placebo"
  empty                | "every treatment in this comparison cancels out"
}

data Term { treatment: Size, coefficient: Fraction }

// Signs stand apart as words, so that a treatment can be called 5-FU, A+B or 20. `find` returns the
// level of a treatment.
pub fn read<E>(
  formula: [Word],
  treatment_count: Size,
  find: fn(Word) -> Size fails E,
) -> Comparison {
  if formula.size < 2 { fail FormulaError.malformed }
  var terms = List<Term>(), rest = formula
  loop {
    var sign = 1
    if rest.first() is some(first) and is_sign(first) {
      if first.text == "-" { sign = -1 }
      rest = rest[1..]
    }

    end = rest.find_where(is_sign) else rest.size
    coefficient = read_coefficient(rest[..end], sign)
    terms.push(Term { treatment: find(rest[end - 1]), coefficient })
    rest = rest[end..]
    if rest.is_empty() { return add_up(terms, treatment_count) }
  }
}

fn is_sign(word: Word) -> Bool { word.is_symbol("+") or word.is_symbol("-") }

fn read_coefficient(term: [Word], sign: Int) -> Fraction {
  match term {
    [_] => Fraction(whole(sign), whole(1))
    [word, _] if not word.is_quoted => {
      number = fraction.parse(word.text) else fail FormulaError.bad_coefficient
      Fraction(number.numerator.mul_int(sign), number.denominator)
    }
    else => fail FormulaError.malformed
  }
}

fn add_up(terms: [Term], treatment_count: Size) -> Comparison {
  var denominator = whole(1)
  for term in terms { denominator = lcm(denominator, term.coefficient.denominator) }

  var numerators: List<Integer> = List.filled(treatment_count, whole(0)), total = whole(0)
  for term in terms {
    share =
      term.coefficient.numerator.mul(divide_exactly(denominator, term.coefficient.denominator))
    numerators[term.treatment] = numerators[term.treatment].add(share)
    total = total.add(share)
  }

  if not total.is_zero() { fail FormulaError.unbalanced }
  if numerators.all(numerator => numerator.is_zero()) { fail FormulaError.empty }
  Comparison { numerators, denominator }
}
