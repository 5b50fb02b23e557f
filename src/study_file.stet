// Reads the text of a study file. README.md describes the format.
import unicode
import ./formula
import ./fraction
import ./study {
  Ban, ByFactor, Cap, Cell, Factor, Group, GroupSize, Pattern, Question, Study, Target,
}
import ./transcription {
  Names, are_the_bans, are_the_caps, are_the_groups, are_the_lines, are_the_names,
  are_the_questions, declares, is_called, is_called_or_any, is_the_ban, is_the_cap, is_the_group,
  is_the_question, is_the_batch, lines_of, transcribes,
}
import ./words { Word, quote }

// `line` is none for a mistake in the file as a whole.
pub data Mistake { line: Int?, message: Text }

pub table Keyword {
  group
  compare
  forbid
  sites
  treatments
  periods
  target
  cap
  batch
}

pub data Line { number: Int, keyword: Keyword, words: List<Word> }

fn Line.mistake(self, message: Str) -> Mistake { Mistake { line: @number, message } }

// `levels` finds a level by its factor and the look of its name. Every name is found at its own
// position, so none can be added twice.
type Reader { names: Names, levels: Map<(Factor, Text), Size> = Map() }
  claim every level, name in @names.site { @levels.get((:site, look_of(name))) == level }
  claim every level, name in @names.treatment { @levels.get((:treatment, look_of(name))) == level }
  claim every level, name in @names.period { @levels.get((:period, look_of(name))) == level }

pub fn read(text: Str) -> Study {
  claim if succeeds {
    lines = split_lines(text)
    are_the_lines(lines, text.lines()) and transcribes(result, lines)
  }

  read_lines(split_lines(text))
}

fn read_lines(lines: [Line]) -> Study {
  claim if succeeds { transcribes(result, lines) }

  var reader = Reader { names: ByFactor { site: [], treatment: [], period: [] } }
  var groups = List<Group>(), bans = List<Ban>(), caps = List<Cap>()
  var questions = List<Question>(), batch: GroupSize? = none

  // Names are gathered first, so that the lines can come in any order.
  for index, line in lines {
    invariant are_the_names(reader.names, lines[..index])
    invariant are_the_groups(reader.names, groups, lines[..index])

    match line.keyword {
      :group => groups.push(reader.read_group(line))
      :sites => reader.read_names(line, :site)
      :treatments => reader.read_names(line, :treatment)
      :periods => reader.read_names(line, :period)
      :compare | :target | :forbid | :cap | :batch => {}
    }
  }

  if groups.is_empty() {
    fail Mistake {
      line: none,
      message: "there are no groups. Add a line such as: group North Drug 1 40",
    }
  }

  for index, line in lines {
    invariant are_the_bans(reader.names, bans, lines[..index])
    invariant are_the_caps(reader.names, caps, lines[..index])
    invariant are_the_questions(reader.names, questions, lines[..index])
    invariant is_the_batch(batch else 1, lines[..index])
    invariant (batch is none) == lines_of(:batch, lines[..index]).is_empty()

    if line.keyword is :compare | :target { questions.push(reader.read_question(line)) }
    if line.keyword is :forbid { bans.push(reader.read_ban(line)) }
    if line.keyword is :cap { caps.push(reader.read_cap(line)) }
    if line.keyword is :batch {
      if batch is not none { fail line.mistake("a study can have only one batch line") }
      batch = read_batch(line)
    }
  }

  if questions.is_empty() {
    fail Mistake {
      line: none,
      message: "there are no comparisons. Add a line such as: compare Drug - Placebo",
    }
  }

  Study { names: reader.names, groups, bans, caps, questions, batch: batch else 1 }
}

pub fn split_lines(text: Str) -> List<Line> {
  claim if succeeds { are_the_lines(result, text.lines()) }

  var lines = List<Line>()
  for index, line in text.lines() {
    invariant are_the_lines(lines, text.lines()[..index])

    number = index + 1
    all = words.split(line) catch e { fail Mistake { line: number, message: e.message } }
    first = all.first() else continue
    keyword = Keyword.from_name(first.text) else {
      keywords = Keyword.all.map(known => known.name).join(", ")
      fail Mistake { line: number, message: "a line begins with one of: {keywords}" }
    }

    lines.push(Line { number, keyword, words: all[1..] })
  }

  lines
}

// The names are the earlier ones, under the same numbers, and those that the line declares.
spec fn adds_names_of(line: Line, earlier: Names, now: Names) -> Bool {
  every factor: Factor {
    earlier.of(factor).is_prefix_of(now.of(factor)) and every name: Text {
      now.of(factor).has(name) == (earlier.of(factor).has(name) or declares(line, factor, name))
    }
  }
}

fn Reader.read_group(edit self, line: Line) -> Group {
  claim if succeeds { is_the_group(@names, result, line) }
  claim if succeeds and line.keyword is :group { adds_names_of(line, old @names, @names) }

  [site, treatment, period, size_word] = line.words else fail line.mistake(
    "expected: group SITE TREATMENT PERIOD SIZE, with quotes around a name that has spaces"
  )

  size = read_size(line, size_word)
  cell = Cell {
    site: @add_level(line, :site, site),
    treatment: @add_level(line, :treatment, treatment),
    period: @add_level(line, :period, period),
  }

  Group { cell, size, line: line.number }
}

fn read_batch(line: Line) -> GroupSize {
  [size] = line.words else fail line.mistake("expected: batch SIZE")
  read_size(line, size)
}

fn read_size(line: Line, word: Word) -> GroupSize {
  parse_size(word.text)
    else fail line.mistake("a size is a whole number from 1 to {Int.max_value()}")
}

fn parse_size(text: Str) -> GroupSize? { GroupSize.of(try text.to_int()) }

fn Reader.read_names(edit self, line: Line, factor: Factor) {
  claim every other: Factor {
    if other != factor { @names.of(other) == (old @names).of(other) }
  }

  claim (old @names).of(factor).is_prefix_of(@names.of(factor))
  claim if succeeds {
    every name: Text {
      @names.of(factor).has(name)
        == ((old @names).of(factor).has(name) or any word in line.words { word.text == name })
    }
  }

  if line.words.is_empty() { fail line.mistake("expected: {factor.plural} NAME NAME ...") }

  // Any word here becomes a level, so `sites North, East` would get around a ban on North.
  if line.words.any(word => not word.is_quoted and words.has_punctuation(word.text)) {
    fail line.mistake(
      "expected only spaces between names and before a comment, and straight double quotes around a name that has punctuation"
    )
  }

  for word in line.words { _ = @add_level(line, factor, word) }
}

fn Reader.read_question(self, line: Line) -> Question {
  claim if succeeds { is_the_question(@names, result, line) }

  target: Target? = if line.keyword is :target { read_target(line) } else { none }
  terms = if target is none { line.words[..] } else { line.words[1..] }
  comparison = formula.read(terms, @names.treatment, word => {
    @known_level(line, :treatment, word)
  }) catch formula.FormulaError(e) {
    fail line.mistake(e.message)
  }

  title = terms.map(word => if word.is_quoted { quote(word.text) } else { word.text }).join(" ")
  Question { title, comparison, target }
}

fn read_target(line: Line) -> Target {
  if line.words.first() is some(word)
      and not word.is_quoted
      and fraction.parse(word.text) is some(limit)
      and limit.numerator.sign() > 0 {
    return Target { limit, written: word.text }
  }

  fail line.mistake("expected a number above 0 and a comparison, as in: target 0.2 Drug - Placebo")
}

fn Reader.read_ban(self, line: Line) -> Ban {
  claim if succeeds { is_the_ban(@names, result, line) }

  [site, treatment, period] =
    line.words else fail line.mistake("expected: forbid SITE TREATMENT PERIOD, with * for any")
  @read_pattern(line, site, treatment, period)
}

fn Reader.read_cap(self, line: Line) -> Cap {
  claim if succeeds { is_the_cap(@names, result, line) }

  [site, treatment, period, size] = line.words
    else fail line.mistake("expected: cap SITE TREATMENT PERIOD SIZE, with * for any name")
  Cap { pattern: @read_pattern(line, site, treatment, period), size: read_size(line, size) }
}

fn Reader.read_pattern(self, line: Line, site: Word, treatment: Word, period: Word) -> Pattern {
  Pattern {
    site: @level_or_any(line, :site, site),
    treatment: @level_or_any(line, :treatment, treatment),
    period: @level_or_any(line, :period, period),
  }
}

fn Reader.level_or_any(self, line: Line, factor: Factor, word: Word) -> Size? {
  if word.is_symbol("*") { none } else { @known_level(line, factor, word) }
}

fn Reader.add_level(edit self, line: Line, factor: Factor, word: Word) -> Size {
  claim if succeeds { is_called(@names.of(factor), result, word) }
  claim every other: Factor {
    if other != factor { @names.of(other) == (old @names).of(other) }
  }

  claim @names.of(factor) == (old @names).of(factor)
    or @names.of(factor) == (old @names).of(factor) + [word.text]

  if word.is_symbol("*") {
    fail line.mistake("* stands for any {factor.name} only after forbid or cap")
  }

  if @find_level(line, factor, word) is some(known) { return known }
  level = @names.of(factor).size
  @names.of(factor).push(word.text)
  @levels[(factor, look_of(word.text))] = level
  level
}

// An unknown name is refused, since a misspelled ban would forbid nothing.
fn Reader.known_level(self, line: Line, factor: Factor, word: Word) -> Size {
  claim if succeeds { is_called(@names.of(factor), result, word) }

  @find_level(line, factor, word) else {
    name = quote(word.text)
    fail line.mistake(
      "no group has the {factor.name} {name}. If it's spelled right, add the line: {factor.plural} {name}"
    )
  }
}

// North and north could be one site or two, and the verdicts depend on which, so we don't guess.
fn Reader.find_level(self, line: Line, factor: Factor, word: Word) -> Size? {
  level = try @levels.get((factor, look_of(word.text)))
  known = @names.of(factor)[level]
  if known != word.text {
    fail line.mistake("the {factor.name} {quote(word.text)} is written as {quote(known)} elsewhere")
  }

  level
}

// Names look the same if they differ only in case, in spacing, in characters that don't show, or in
// the style of an apostrophe or a dash, which a word processor changes unasked.
fn look_of(name: Str) -> Text {
  var plain = ""
  for c in name.chars {
    match c {
      '‘' | '’' | '\u{2bc}' => plain.push('\'')
      '\u{2010}'..='\u{2014}' | '\u{2212}' => plain.push('-')
      else => if words.is_visible(c) { plain.push_char(c) }
    }
  }

  unicode.name_key(plain)
}
