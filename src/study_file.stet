// Reads the text of a study file. README.md describes the format.
import unicode
import ./formula
import ./study { Ban, ByFactor, Cell, Factor, Group, GroupSize, Question, Study }
import ./words { Word, quote }

// `line` is none for a mistake in the file as a whole.
pub data Mistake { line: Int?, message: Text }

table Keyword {
  group
  compare
  forbid
  sites
  treatments
  periods
}

data Line { number: Int, keyword: Keyword, words: List<Word> }

fn Line.mistake(self, message: Str) -> Mistake { Mistake { line: @number, message } }

// `levels` finds a level by its factor and the look of its name.
type Reader { study: Study, levels: Map<(Factor, Text), Size> = Map() }

pub fn read(text: Str) -> Study {
  lines = split_lines(text)
  var reader = Reader { study: Study { names: ByFactor { site: [], treatment: [], period: [] } } }

  // Names are gathered first, so that the lines can come in any order.
  for line in lines {
    match line.keyword {
      :group => reader.read_group(line)
      :sites => reader.read_names(line, :site)
      :treatments => reader.read_names(line, :treatment)
      :periods => reader.read_names(line, :period)
      :compare | :forbid => {}
    }
  }

  if reader.study.groups.is_empty() {
    fail Mistake {
      line: none,
      message: "there are no groups. Add a line such as: group North Drug 1 40",
    }
  }

  for line in lines {
    if line.keyword is :compare { reader.read_question(line) }
    if line.keyword is :forbid { reader.read_ban(line) }
  }

  if reader.study.questions.is_empty() {
    fail Mistake {
      line: none,
      message: "there are no comparisons. Add a line such as: compare Drug - Placebo",
    }
  }

  reader.study
}

fn split_lines(text: Str) -> List<Line> {
  var lines = List<Line>()
  for index, line in text.lines() {
    number = index + 1
    all = words.split(line) catch e { fail Mistake { line: number, message: e.message } }
    first = all.first() else continue
    keyword = Keyword.from_name(first.text) else {
      keywords = Keyword.all.map(known => known.name).join(", ")
      fail Mistake { line: number, message: "a line begins with one of: {keywords}" }
    }

    lines.push(Line { number, keyword, words: all[1..] })
  }

  lines
}

fn Reader.read_group(edit self, line: Line) {
  [site, treatment, period, size_word] = line.words else fail line.mistake(
    "expected: group SITE TREATMENT PERIOD SIZE, with quotes around a name that has spaces"
  )

  size = parse_size(size_word.text)
    else fail line.mistake("a size is a whole number from 1 to {Int.max_value()}")
  cell = Cell {
    site: @add_level(line, :site, site),
    treatment: @add_level(line, :treatment, treatment),
    period: @add_level(line, :period, period),
  }

  @study.groups.push(Group { cell, size, line: line.number })
}

fn parse_size(text: Str) -> GroupSize? { GroupSize.of(try text.to_int()) }

fn Reader.read_names(edit self, line: Line, factor: Factor) {
  if line.words.is_empty() { fail line.mistake("expected: {factor.plural} NAME NAME ...") }
  for word in line.words { _ = @add_level(line, factor, word) }
}

fn Reader.read_question(edit self, line: Line) {
  comparison = formula.read(line.words, @study.names.treatment.size, word => {
    @known_level(line, :treatment, word)
  }) catch formula.FormulaError(e) {
    fail line.mistake(e.message)
  }

  title =
    line.words.map(word => if word.is_quoted { quote(word.text) } else { word.text }).join(" ")
  @study.questions.push(Question { title, comparison })
}

fn Reader.read_ban(edit self, line: Line) {
  [site, treatment, period] =
    line.words else fail line.mistake("expected: forbid SITE TREATMENT PERIOD, with * for any")
  ban = Ban {
    site: @level_or_any(line, :site, site),
    treatment: @level_or_any(line, :treatment, treatment),
    period: @level_or_any(line, :period, period),
  }

  @study.bans.push(ban)
}

fn Reader.level_or_any(self, line: Line, factor: Factor, word: Word) -> Size? {
  if word.is_symbol("*") { none } else { @known_level(line, factor, word) }
}

fn Reader.add_level(edit self, line: Line, factor: Factor, word: Word) -> Size {
  if word.is_symbol("*") {
    fail line.mistake("* stands for any {factor.name} only after forbid")
  }

  if @find_level(line, factor, word) is some(known) { return known }
  level = @study.names.of(factor).size
  @study.names.of(factor).push(word.text)
  @levels[(factor, look_of(word.text))] = level
  level
}

// An unknown name is refused, since a misspelled ban would forbid nothing.
fn Reader.known_level(self, line: Line, factor: Factor, word: Word) -> Size {
  @find_level(line, factor, word) else {
    name = quote(word.text)
    fail line.mistake(
      "no group has the {factor.name} {name}. If it's spelled right, add the line: {factor.plural} {name}"
    )
  }
}

// North and north could be one site or two, and the verdicts depend on which, so we don't guess.
fn Reader.find_level(self, line: Line, factor: Factor, word: Word) -> Size? {
  level = try @levels.get((factor, look_of(word.text)))
  known = @study.names.of(factor)[level]
  if known != word.text {
    fail line.mistake("the {factor.name} {quote(word.text)} is written as {quote(known)} elsewhere")
  }

  level
}

// Names look the same if they differ only in case, in spacing or in characters that don't show.
fn look_of(name: Str) -> Text {
  var visible = ""
  for c in name.chars {
    if not unicode.is_default_ignorable(c) { visible.push_char(c) }
  }

  unicode.name_key(unicode.words(visible).join(" "))
}
