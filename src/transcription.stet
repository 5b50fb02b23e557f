// What it means for a study to say just what its file says. Nothing here runs.
//
// The reader turns names into numbers. These rules turn each number back into a name, and compare
// that with the word that was written.
import ./fraction
import ./study { Ban, ByFactor, Cap, Comparison, Factor, Group, Pattern, Question, Study, Target }
import ./study_file { Keyword, Line }
import ./words { Word }

pub type Names = ByFactor<List<Text>>

pub spec fn transcribes(study: Study, lines: [Line]) -> Bool {
  are_distinct(study.names)
    and are_the_names(study.names, lines)
    and are_the_groups(study.names, study.groups, lines)
    and are_the_bans(study.names, study.bans, lines)
    and are_the_caps(study.names, study.caps, lines)
    and are_the_questions(study.names, study.questions, lines)
    and is_the_batch(study.batch, lines)
}

// Each line of the file that has any words is one of `lines`, in order, with its number and all of
// those words.
pub spec fn are_the_lines(lines: [Line], file: [Str]) -> Bool {
  (every index in 1..lines.size { lines[index - 1].number < lines[index].number })
    and (every line in lines {
      1 <= line.number <= file.size and is_the_line(line, file[line.number - 1])
    })
    and every index, text in file {
      (words.split(text) returns all and all.is_empty())
        or any line in lines { line.number == index + 1 }
    }
}

spec fn is_the_line(line: Line, text: Str) -> Bool {
  words.split(text) returns all
    and all.size > 0
    and all[0].text == line.keyword.name
    and all[1..] == line.words
}

// No name has two numbers.
pub spec fn are_distinct(names: Names) -> Bool {
  has_no_repeats(names.site) and has_no_repeats(names.treatment) and has_no_repeats(names.period)
}

pub spec fn has_no_repeats(names: [Text]) -> Bool {
  every level, name in names {
    every other in 0..level { names[other] != name }
  }
}

// The names of one factor that a line brings into the study.
pub spec fn declares(line: Line, factor: Factor, name: Str) -> Bool {
  (column, keyword) = match factor {
    :site => (0, Keyword.sites)
    :treatment => (1, Keyword.treatments)
    :period => (2, Keyword.periods)
  }

  if line.keyword is :group {
    column < line.words.size and line.words[column].text == name
  } else {
    line.keyword == keyword and any word in line.words { word.text == name }
  }
}

// No spare level is lost, and none is invented.
pub spec fn are_the_names(names: Names, lines: [Line]) -> Bool {
  every factor: Factor {
    every name: Text {
      names.of(factor).has(name) == any line in lines { declares(line, factor, name) }
    }
  }
}

pub spec fn lines_of(keyword: Keyword, lines: [Line]) -> [Line] {
  lines.filter(line => line.keyword == keyword)
}

pub spec fn is_called(names: [Text], level: Int, word: Word) -> Bool {
  0 <= level < names.size and names[level] == word.text
}

pub spec fn is_the_group(names: Names, group: Group, line: Line) -> Bool {
  line.words.size == 4
    and is_called(names.site, group.cell.site, line.words[0])
    and is_called(names.treatment, group.cell.treatment, line.words[1])
    and is_called(names.period, group.cell.period, line.words[2])
    and line.words[3].text.to_int() == group.size
    and group.line == line.number
}

pub spec fn are_the_groups(names: Names, groups: [Group], lines: [Line]) -> Bool {
  written = lines_of(:group, lines)
  groups.size == written.size
    and every index, group in groups { is_the_group(names, group, written[index]) }
}

pub spec fn is_wildcard(word: Word) -> Bool { word.text == "*" and not word.is_quoted }

pub spec fn is_called_or_any(names: [Text], level: Size?, word: Word) -> Bool {
  match level {
    some(named) => not is_wildcard(word) and is_called(names, named, word)
    none => is_wildcard(word)
  }
}

spec fn begins_with_pattern(names: Names, pattern: Pattern, line: Line) -> Bool {
  line.words.size >= 3
    and is_called_or_any(names.site, pattern.site, line.words[0])
    and is_called_or_any(names.treatment, pattern.treatment, line.words[1])
    and is_called_or_any(names.period, pattern.period, line.words[2])
}

pub spec fn is_the_ban(names: Names, ban: Ban, line: Line) -> Bool {
  line.words.size == 3 and begins_with_pattern(names, ban, line)
}

pub spec fn are_the_bans(names: Names, bans: [Ban], lines: [Line]) -> Bool {
  written = lines_of(:forbid, lines)
  bans.size == written.size and every index, ban in bans { is_the_ban(names, ban, written[index]) }
}

pub spec fn is_the_cap(names: Names, cap: Cap, line: Line) -> Bool {
  line.words.size == 4
    and begins_with_pattern(names, cap.pattern, line)
    and line.words[3].text.to_int() == cap.size
}

pub spec fn are_the_caps(names: Names, caps: [Cap], lines: [Line]) -> Bool {
  written = lines_of(:cap, lines)
  caps.size == written.size and every index, cap in caps { is_the_cap(names, cap, written[index]) }
}

// There's at most one batch line. With none, patients are added one at a time.
pub spec fn is_the_batch(batch: Int, lines: [Line]) -> Bool {
  written = lines_of(:batch, lines)
  if written.is_empty() { return batch == 1 }
  written.size == 1 and written[0].words.size == 1 and written[0].words[0].text.to_int() == batch
}

// One term of a formula: `numerator / denominator` times the treatment with this name.
pub spec data WrittenTerm { name: Text, numerator: Int, denominator: Int }

pub spec fn is_sign_at(formula: [Word], at: Int) -> Bool {
  0 <= at < formula.size and not formula[at].is_quoted and formula[at].text is "+" | "-"
}

// A name or a number.
pub spec fn is_operand_at(formula: [Word], at: Int) -> Bool {
  0 <= at < formula.size and not is_sign_at(formula, at)
}

// A treatment's name is the last word before a sign, or before the end.
pub spec fn is_name_at(formula: [Word], at: Int) -> Bool {
  is_operand_at(formula, at) and not is_operand_at(formula, at + 1)
}

pub spec fn sign_at(formula: [Word], at: Int) -> Int {
  if is_sign_at(formula, at) and formula[at].text == "-" { -1 } else { 1 }
}

// Reads back from a name, to any number and then any sign. A number that can't be read gives a
// denominator of 0, which no comparison matches.
pub spec fn term_at(formula: [Word], at: Int) -> WrittenTerm {
  name: Text = if 0 <= at < formula.size { formula[at].text } else { "" }
  if not is_operand_at(formula, at - 1) {
    return WrittenTerm { name, numerator: sign_at(formula, at - 1), denominator: 1 }
  }

  number = fraction.parse(formula[at - 1].text)
    else return WrittenTerm { name, numerator: 0, denominator: 0 }
  WrittenTerm {
    name,
    numerator: sign_at(formula, at - 2) * number.numerator.value(),
    denominator: number.denominator.value(),
  }
}

// The terms whose names come before `end`.
pub spec fn terms_before(formula: [Word], end: Int) -> [WrittenTerm] {
  if end <= 0 { return [] }
  earlier = terms_before(formula, end - 1)
  if is_name_at(formula, end - 1) { earlier + [term_at(formula, end - 1)] } else { earlier }
}

pub spec fn terms_of(formula: [Word]) -> [WrittenTerm] { terms_before(formula, formula.size) }

// The word is a name, the number just before a name, or the sign just before either.
pub spec fn is_in_a_term(formula: [Word], at: Int) -> Bool {
  if is_sign_at(formula, at) {
    is_operand_at(formula, at + 1)
  } else {
    is_name_at(formula, at) or is_name_at(formula, at + 1)
  }
}

// The term's coefficient times `scale`, which has to be a multiple of its denominator.
pub spec fn scaled_share(term: WrittenTerm, scale: Int) -> Int {
  if term.denominator > 0 { term.numerator * (scale / term.denominator) } else { 0 }
}

// The sum of the coefficients that are written for one name, times `scale`.
pub spec fn scaled_total(terms: [WrittenTerm], name: Str, scale: Int) -> Int {
  terms.sum(term => if term.name == name { scaled_share(term, scale) } else { 0 })
}

// Each treatment's coefficient is exactly the sum of those that are written beside its name.
pub spec fn adds_up(terms: [WrittenTerm], treatments: [Text], comparison: Comparison) -> Bool {
  scale = comparison.denominator.value()
  scale > 0
    and (every term in terms {
      treatments.has(term.name) and term.denominator > 0 and scale % term.denominator == 0
    })
    and comparison.numerators.size == treatments.size
    and every level, name in treatments {
      comparison.numerators[level].value() == scaled_total(terms, name, scale)
    }
}

pub spec fn question_lines(lines: [Line]) -> [Line] {
  lines.filter(line => line.keyword is :compare | :target)
}

// A target's formula comes after its number.
pub spec fn formula_of(line: Line) -> [Word] {
  if line.keyword is :target and line.words.size > 0 { line.words[1..] } else { line.words }
}

pub spec fn is_the_target(target: Target?, line: Line) -> Bool {
  match target {
    none => line.keyword is not :target
    some(read) => line.keyword is :target
      and line.words.size > 0
      and read.written == line.words[0].text
      and fraction.parse(line.words[0].text) == read.limit
      and read.limit.numerator.value() > 0
  }
}

pub spec fn is_the_question(names: Names, question: Question, line: Line) -> Bool {
  formula = formula_of(line)
  (every at in 0..formula.size { is_in_a_term(formula, at) })
    and adds_up(terms_of(formula), names.treatment, question.comparison)
    and is_the_target(question.target, line)
}

pub spec fn are_the_questions(names: Names, questions: [Question], lines: [Line]) -> Bool {
  written = question_lines(lines)
  questions.size == written.size
    and every index, question in questions { is_the_question(names, question, written[index]) }
}
