// Proves that renaming or reordering never changes a comparison's verdict, starting from the text
// of two files. Nothing here runs.
//
// Unlike comparisons_by_number.stet, this lets the files differ in their spare treatments, and it
// covers reading them. They may also differ in their sizes, bans and other comparisons, and in the
// order of a formula's terms.
import big { Integer }
import ../evidence { Tangle, Weights, confounds, is_hidden_from, movement_of, separates }
import ../guarantees { a_tangle_rules_out_weights, value_at }
import ../review { Review }
import ../study { ByFactor, Comparison, Study }
import ../study_file { Line, read, split_lines }
import ../transcription {
  WrittenTerm, adds_up, formula_of, has_no_repeats, is_the_group, lines_of, question_lines,
  scaled_share, scaled_total, terms_of, transcribes,
}
import ../words { Word }

// A name that isn't listed stays as it is.
pub type NewNames = ByFactor<Map<Text, Text>>

pub spec fn new_name(names: Map<Text, Text>, name: Text) -> Text { names.get(name) else name }

pub spec fn is_renamed_group(names: NewNames, line: Line, renamed: Line) -> Bool {
  line.words is [site, treatment, period, _]
    and renamed.words is [new_site, new_treatment, new_period, _]
    and new_site.text == new_name(names.site, site.text)
    and new_treatment.text == new_name(names.treatment, treatment.text)
    and new_period.text == new_name(names.period, period.text)
}

pub spec fn renamed_terms(names: NewNames, terms: [WrittenTerm]) -> [WrittenTerm] {
  terms.map(term => WrittenTerm { ..term, name: new_name(names.treatment, term.name) })
}

// Under the new names, each group of the first file is somewhere in the second, and the two
// comparisons have the same terms. `asked` and `renamed` count the `compare` and `target`
// lines from 0.
pub spec fn rewrites(
  names: NewNames,
  from: [Line],
  asked: Size,
  to: [Line],
  renamed: Size,
) -> Bool {
  question_lines(from).get(asked) is some(formula)
    and question_lines(to).get(renamed) is some(new_formula)
    and is_permutation(
      renamed_terms(names, terms_of(formula_of(formula))),
      terms_of(formula_of(new_formula)),
    )
    and every line in lines_of(:group, from) {
      any other in lines_of(:group, to) { is_renamed_group(names, line, other) }
    }
}

pub proof fn renaming_a_file_keeps_the_verdict(
  first_text: Text,
  first_index: Size,
  second_text: Text,
  second_index: Size,
  there: NewNames,
  back: NewNames,
  first: Study,
  second: Study,
  first_review: Review,
  second_review: Review,
) {
  require read(first_text) == first, read(second_text) == second
  require Review(first) == first_review, Review(second) == second_review
  require rewrites(
    there,
    split_lines(first_text),
    first_index,
    split_lines(second_text),
    second_index,
  )
  require rewrites(
    back,
    split_lines(second_text),
    second_index,
    split_lines(first_text),
    first_index,
  )

  spec first_answer = first_review.findings[first_index].answer
  spec second_answer = second_review.findings[second_index].answer
  claim (first_answer is :separable(_)) == (second_answer is :separable(_))

  spec first_lines = split_lines(first_text)
  spec second_lines = split_lines(second_text)
  if first_answer is :separable(weights) and second_answer is :tangled(tangles, _) {
    tangle_under_old_names(
      there,
      first,
      first_lines,
      first_index,
      second,
      second_lines,
      second_index,
      tangles[0],
      weights,
    )
  }

  if second_answer is :separable(weights) and first_answer is :tangled(tangles, _) {
    tangle_under_old_names(
      back,
      second,
      second_lines,
      second_index,
      first,
      first_lines,
      first_index,
      tangles[0],
      weights,
    )
  }
}

// An example, which shows that `rewrites` can be met: two treatments swap names, the terms change
// places, and so do the lines.
pub proof fn a_swap_is_a_rewrite(names: NewNames, from: [Line], to: [Line]) {
  require names.site.is_empty(), names.period.is_empty()
  require names.treatment.get("A") == "B", names.treatment.get("B") == "A"

  spec a = Word { text: "A" }
  spec b = Word { text: "B" }
  spec minus = Word { text: "-" }
  spec plus = Word { text: "+" }
  spec one = Word { text: "1" }

  require from == [
    Line { number: 1, keyword: :group, words: [one, a, one, one] },
    Line { number: 2, keyword: :compare, words: [a, minus, b] },
  ]
  require to == [
    Line { number: 1, keyword: :compare, words: [minus, a, plus, b] },
    Line { number: 2, keyword: :group, words: [one, b, one, one] },
  ]

  claim rewrites(names, from, 0, to, 0)

  prove question_lines(from) == [from[1]] and lines_of(:group, from) == [from[0]]
  prove question_lines(to) == [to[0]] and lines_of(:group, to) == [to[1]]
  prove terms_of(from[1].words) == [
    WrittenTerm { name: "A", numerator: 1, denominator: 1 },
    WrittenTerm { name: "B", numerator: -1, denominator: 1 },
  ]
  prove terms_of(to[0].words) == [
    WrittenTerm { name: "A", numerator: -1, denominator: 1 },
    WrittenTerm { name: "B", numerator: 1, denominator: 1 },
  ]
}

// A tangle in the renamed study is a tangle in the original too, under the old names.
proof fn tangle_under_old_names(
  names: NewNames,
  from: Study,
  from_lines: [Line],
  asked: Size,
  to: Study,
  to_lines: [Line],
  renamed: Size,
  tangle: Tangle,
  weights: Weights,
) {
  require transcribes(from, from_lines), transcribes(to, to_lines)
  require rewrites(names, from_lines, asked, to_lines, renamed)
  require confounds(to.design(), to.questions[renamed].comparison, tangle)

  claim not separates(from.design(), from.questions[asked].comparison, weights)

  spec original = Tangle {
    site: by_old_name(from.names.site, names.site, to.names.site, tangle.site),
    treatment: by_old_name(
      from.names.treatment, names.treatment, to.names.treatment, tangle.treatment,
    ),
    period: by_old_name(from.names.period, names.period, to.names.period, tangle.period),
  }

  spec from_groups = lines_of(:group, from_lines)
  spec to_groups = lines_of(:group, to_lines)
  prove every index, group in from.groups { is_hidden_from(original, group.cell) } by {
    if to_groups.find_where(other => is_renamed_group(names, from_groups[index], other))
        is some(at) {
      prove is_the_group(to.names, to.groups[at], to_groups[at])
      prove is_hidden_from(tangle, to.design().cells[at])
    }
  }

  spec terms = terms_of(formula_of(question_lines(from_lines)[asked]))
  spec new_terms = terms_of(formula_of(question_lines(to_lines)[renamed]))
  spec comparison = from.questions[asked].comparison
  spec new_comparison = to.questions[renamed].comparison
  spec scale = comparison.denominator.value()
  spec new_scale = new_comparison.denominator.value()
  moves_by_terms(terms, from.names.treatment, comparison, original, new_scale)
  moves_by_terms(new_terms, to.names.treatment, new_comparison, tangle, scale)
  renaming_keeps_terms(
    names,
    terms,
    from.names.treatment,
    new_terms,
    to.names.treatment,
    tangle.treatment,
    scale * new_scale,
  )

  // The two comparisons move by the same fraction, so the first moves too.
  prove movement_of(original, comparison) * new_scale == movement_of(tangle, new_comparison) * scale
  a_tangle_rules_out_weights(from.design(), comparison, original, weights)
}

spec fn level_of(names: [Text], name: Text) -> Int { names.find(name) else -1 }

// Gives each old name the change that its new name has.
spec fn by_old_name(
  old_names: [Text],
  renaming: Map<Text, Text>,
  new_names: [Text],
  changes: [Integer],
) -> [Integer] {
  claim result.size == old_names.size
  claim every level, name in old_names {
    result[level].value() == value_at(changes, level_of(new_names, new_name(renaming, name)))
  }

  old_names.map(
    name => changes.get(level_of(new_names, new_name(renaming, name))) else Integer.from_int(0)
  )
}

// How far the changes to the treatments would move a formula, times `scale`.
spec fn by_terms(terms: [WrittenTerm], scale: Int, treatments: [Text], changes: [Integer]) -> Int {
  terms.sum(term => scaled_share(term, scale) * value_at(changes, level_of(treatments, term.name)))
}

// The same, a treatment at a time, for the first `count` of them.
spec fn by_treatments(
  terms: [WrittenTerm],
  scale: Int,
  treatments: [Text],
  changes: [Integer],
  count: Int,
) -> Int {
  range_list(0, count).sum(
    level => scaled_total(terms, treatments.get(level) else "", scale) * value_at(changes, level)
  )
}

proof fn renaming_keeps_terms(
  names: NewNames,
  terms: [WrittenTerm],
  treatments: [Text],
  new_terms: [WrittenTerm],
  new_treatments: [Text],
  changes: [Integer],
  scale: Int,
) {
  require is_permutation(renamed_terms(names, terms), new_terms)
  require every term in terms { treatments.has(term.name) }

  spec original = by_old_name(treatments, names.treatment, new_treatments, changes)
  claim by_terms(terms, scale, treatments, original)
    == by_terms(new_terms, scale, new_treatments, changes)

  prove by_terms(terms, scale, treatments, original)
    == by_terms(renamed_terms(names, terms), scale, new_treatments, changes)
}

proof fn moves_by_terms(
  terms: [WrittenTerm],
  treatments: [Text],
  comparison: Comparison,
  tangle: Tangle,
  factor: Int,
) {
  require adds_up(terms, treatments, comparison), has_no_repeats(treatments)
  require tangle.treatment.size == treatments.size

  spec scale = comparison.denominator.value()
  claim movement_of(tangle, comparison) * factor
    == by_terms(terms, scale * factor, treatments, tangle.treatment)

  prove movement_of(tangle, comparison)
    == by_treatments(terms, scale, treatments, tangle.treatment, treatments.size)
  sum_by_treatment(terms, scale, treatments, tangle.treatment)
  rescale(terms, scale, treatments, tangle.treatment, factor)
}

proof fn sum_by_treatment(
  terms: [WrittenTerm],
  scale: Int,
  treatments: [Text],
  changes: [Integer],
) {
  require has_no_repeats(treatments)

  claim by_terms(terms, scale, treatments, changes)
    == by_treatments(terms, scale, treatments, changes, treatments.size)

  if terms.size > 0 {
    sum_by_treatment(terms[..terms.size - 1], scale, treatments, changes)
    add_last_term(terms, scale, treatments, changes, treatments.size)
  }
}

proof fn add_last_term(
  terms: [WrittenTerm],
  scale: Int,
  treatments: [Text],
  changes: [Integer],
  count: Int,
) {
  require has_no_repeats(treatments), terms.size > 0, count <= treatments.size

  spec last = terms.size - 1
  spec level = level_of(treatments, terms[last].name)
  claim by_treatments(terms, scale, treatments, changes, count)
    == by_treatments(terms[..last], scale, treatments, changes, count)
      + if level < count { scaled_share(terms[last], scale) * value_at(changes, level) } else { 0 }

  if count > 0 {
    add_last_term(terms, scale, treatments, changes, count - 1)
    prove scaled_total(terms, treatments[count - 1], scale)
      == scaled_total(terms[..last], treatments[count - 1], scale)
        + if level == count - 1 { scaled_share(terms[last], scale) } else { 0 }
  }
}

proof fn rescale(
  terms: [WrittenTerm],
  scale: Int,
  treatments: [Text],
  changes: [Integer],
  factor: Int,
) {
  require every term in terms { term.denominator > 0 and scale % term.denominator == 0 }

  claim by_terms(terms, scale, treatments, changes) * factor
    == by_terms(terms, scale * factor, treatments, changes)

  if terms.last() is some(term) {
    rescale(terms[..terms.size - 1], scale, treatments, changes, factor)
    prove scale * factor == scale / term.denominator * factor * term.denominator
    prove scaled_share(term, scale * factor) == scaled_share(term, scale) * factor
  }
}
