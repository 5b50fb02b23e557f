// Reads the formula of a comparison, such as `1/2 Low + 1/2 High - Placebo`.
import big { Integer }
import ./fraction { Fraction, divide_exactly, lcm, whole }
import ./study { Comparison }
import ./transcription {
  WrittenTerm, adds_up, has_no_repeats, is_called, is_in_a_term, term_at, is_operand_at,
  scaled_total, terms_before, terms_of,
}
import ./words { Word }

pub table FormulaError | message: Str {
  malformed            | "expected spaces around each sign, as in: compare 1/2 Low + 1/2 High - Placebo"
  bad_coefficient      | "expected a sign with spaces around it, or a number such as 2, 0.5 or 1/3"
  unbalanced           | "a comparison's coefficients have to add up to 0, as in: compare Drug - Placebo"
  empty                | "every treatment in this comparison cancels out"
}

data Term { name: Word, coefficient: Fraction }

spec fn Term.written(self) -> WrittenTerm {
  WrittenTerm {
    name: @name.text,
    numerator: @coefficient.numerator.value(),
    denominator: @coefficient.denominator.value(),
  }
}

// `find` returns a treatment's position in `treatments`.
pub fn read<E>(formula: [Word], treatments: [Text], find: fn(Word) -> Size fails E) -> Comparison {
  terms = split_terms(formula)
  levels = terms.map(term => find(term.name))
  add_up(terms, levels, treatments)
}

// Signs stand apart as words, so that a treatment can be called 5-FU, A+B or 20.
fn split_terms(formula: [Word]) -> List<Term> {
  claim if succeeds { result.map(term => term.written()) == terms_of(formula) }
  claim if succeeds {
    every at in 0..formula.size { is_in_a_term(formula, at) }
  }

  if formula.size < 2 { fail FormulaError.malformed }
  var terms = List<Term>(), start = 0
  while start < formula.size {
    (term, end) = read_term(formula, start)
    terms.push(term)
    start = end
  }

  terms
}

// Returns the term that begins at `start`, and where it ends.
fn read_term(formula: [Word], start: Size) -> (Term, Size) {
  require start < formula.size
  proved require start == 0 or not is_operand_at(formula, start)

  claim if succeeds {
    (term, end) = result
    start < end <= formula.size
      and not is_operand_at(formula, end)
      and terms_before(formula, end) == terms_before(formula, start) + [term.written()]
      and every at in start..end { is_in_a_term(formula, at) }
  }

  first = if is_sign(formula[start]) { start + 1 } else { start }
  end = first + (formula[first..].find_where(is_sign) else formula.size - first)
  number = read_coefficient(formula[first..end])
  coefficient = if formula[start].is_symbol("-") { number.negated() } else { number }
  term = Term { name: formula[end - 1], coefficient }
  prove terms_before(formula, end - 1) == terms_before(formula, start)
  (term, end)
}

fn is_sign(word: Word) -> Bool { word.is_symbol("+") or word.is_symbol("-") }

fn read_coefficient(term: [Word]) -> Fraction {
  match term {
    [_] => fraction.one()
    [word, _] if not word.is_quoted =>
      fraction.parse(word.text) else fail FormulaError.bad_coefficient
    else => fail FormulaError.malformed
  }
}

// `levels` has the position in `treatments` of each term's name.
fn add_up(terms: [Term], levels: [Size], treatments: [Text]) -> Comparison {
  require levels.size == terms.size

  spec written = terms.map(term => term.written())
  spec is_found = has_no_repeats(treatments)
    and every index, term in terms { is_called(treatments, levels[index], term.name) }
  claim if succeeds and is_found { adds_up(written, treatments, result) }

  var denominator = whole(1)
  for term in terms {
    invariant denominator.value() > 0

    denominator = lcm(denominator, term.coefficient.denominator)
  }

  var numerators: List<Integer> = List.filled(treatments.size, whole(0)), total = whole(0)
  for index, term in terms {
    invariant numerators.size == treatments.size
    invariant every done in written[..index] { denominator.value() % done.denominator == 0 }
    invariant if is_found {
      every level, name in treatments {
        numerators[level].value() == scaled_total(written[..index], name, denominator.value())
      }
    }

    share =
      term.coefficient.numerator.mul(divide_exactly(denominator, term.coefficient.denominator))
    numerators[levels[index]] = numerators[levels[index]].add(share)
    total = total.add(share)
  }

  if not total.is_zero() { fail FormulaError.unbalanced }
  if numerators.all(numerator => numerator.is_zero()) { fail FormulaError.empty }
  Comparison { numerators, denominator }
}
