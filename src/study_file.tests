// Returns the mistake in a file that has two good groups and then `rest`.
fn mistake_in(rest: Str) -> Text {
  _ = read("group North A 1 10\ngroup South B 1 10\n{rest}") catch e {
    return "{e.line else 0}: {e.message}"
  }

  "no mistake"
}

test "reads groups, spare levels and bans, in any order" {
  study = read(
    "\u{feff}forbid East * 2\r\n\r\n# A comment\r\ngroup \"St Mary's\" A 1 40\r\nsites East\r\ngroup East A 2 7\ntreatments B\ncompare A - B"
  )
  expect study.names.site == ["St Mary's", "East"] and study.names.period == ["1", "2"]
  expect study.groups == [
    Group { cell: Cell { site: 0, treatment: 0, period: 0 }, size: 40, line: 4 },
    Group { cell: Cell { site: 1, treatment: 0, period: 1 }, size: 7, line: 6 },
  ]
  expect study.bans == [Ban { site: 1, treatment: none, period: 1 }]
}

test "a site and a period may share a name, and a name in quotes isn't a wildcard" {
  study = read("group 1 \"*\" 2 5\ngroup 2 B 1 5\nforbid 1 \"*\" 1\ncompare B - \"*\"")
  expect study.bans == [Ban { site: 0, treatment: 0, period: 1 }]
}

test "a line that can't be understood is refused" {
  expect mistake_in("forbids North A 1").starts_with("3: a line begins with one of: group, ")
  expect mistake_in("group St Mary A 1 10").starts_with("3: expected: group SITE")
  expect mistake_in("forbid North A") == "3: expected: forbid SITE TREATMENT PERIOD, with * for any"
  expect mistake_in("periods") == "3: expected: periods NAME NAME ..."
  expect mistake_in("group * A 1 10") == "3: * stands for any site only after forbid or cap"
  expect mistake_in("\nsites \"East") == "4: a quote isn't closed"
  expect read("# empty") fails Mistake { line: none, .. }
}

test "a cap has a ban's names and a group's size" {
  study = read("cap * B 1 25\ngroup N A 1 5\ngroup N B 1 5\ncompare B - A")
  expect study.caps == [Cap { pattern: Pattern { site: none, treatment: 1, period: 0 }, size: 25 }]
  expect mistake_in(each("cap North A 1", "cap North A 1 5 5")).starts_with("3: expected: cap SITE")
  expect mistake_in("cap * * * {each("0", "-3", "2.5", "*")}").starts_with("3: a size is a whole")
  expect mistake_in("cap Nroth * * 50").starts_with("3: no group has the site Nroth.")
  expect mistake_in("cap north * * 50") == "3: the site north is written as North elsewhere"
}

test "a target is a number above 0 and a comparison" {
  study = read("target 2/10 2 B - 2 A\ncompare B - A\ngroup N A 1 5\ngroup N B 1 5")
  expect study.questions.map(question => question.title) == ["2 B - 2 A", "B - A"]
  expect study.questions[0].target?.written == "2/10" and study.questions[1].target is none
  expect study.questions[0].target?.limit == fraction.parse("0.2")

  number = each("", "0", "0.00", "-0.2", "1/0", "20%", "1e-2", `"0.2"`)
  expect mistake_in("target {number} B - A").starts_with("3: expected a number above 0")
  expect mistake_in("target").starts_with("3: expected a number above 0")
  expect mistake_in(each("target 0.2", "target 0.2 B-A")).contains("spaces around")
  expect mistake_in("target 0.2 B - C").starts_with("3: no group has the treatment C")
}

test "a batch line has one size, and may stand anywhere" {
  rest = "group N A 1 5\ngroup N B 1 7\ncompare B - A\n"
  study = read(each("batch 10\n" + rest, rest + "batch 10  # one pack"))
  expect study.batch == 10 and study.sizes() == [5, 7]
  expect read(rest).batch == 1
  expect mistake_in(each("batch", "batch 10 10", "batch North 10")) == "3: expected: batch SIZE"
}

test "a batch line with a faulty size is refused, and so is a second one" {
  size = each("0", "-3", "2.5", "*", "9223372036854775808")
  expect mistake_in("batch {size}").starts_with("3: a size is a whole number")
  expect mistake_in("batch 1\n\nbatch {each(1, 10)}") == "5: a study can have only one batch line"
}

test "a group has at least one patient" {
  size = each("0", "-3", "2.5", "many", "9223372036854775808")
  expect mistake_in("group North A 1 {size}")
    == "3: a size is a whole number from 1 to 9223372036854775807"
}

test "a misspelled name is refused" {
  expect mistake_in("forbid Nroth * *")
    == "3: no group has the site Nroth. If it's spelled right, add the line: sites Nroth"
  expect mistake_in(each("forbid north * *", "group north A 1 10"))
    == "3: the site north is written as North elsewhere"
}

test "a comparison is read with its title, and a study needs one" {
  study = read("compare  \"High dose\"   -  A  # main\ngroup N A 1 5\ntreatments \"High dose\"")
  expect study.questions.map(question => question.title) == [`"High dose" - A`]
  expect study.questions[0].comparison.numerators.map(n => n.to_int()) == [-1, 1]
  expect mistake_in("").starts_with("0: there are no comparisons")
  expect mistake_in("compare A + B")
    .starts_with("3: a comparison's coefficients have to add up to 0")
  expect mistake_in("compare A - C").starts_with("3: no group has the treatment C")
}

test "a ban can't be missed because of a character that doesn't show" {
  expect mistake_in("group Nor\u{200b}th B 1 10").ends_with("is written as North elsewhere")
  expect mistake_in("sites \"St Mary\" \"St\u{a0}Mary\"")
    .ends_with("is written as \"St Mary\" elsewhere")
  expect mistake_in("# Closed{each("\r", "\u{2028}")}forbid North * *")
    .starts_with("3: a line has to end")
}

test "a sign without spaces isn't taken for a misspelled treatment" {
  expect mistake_in(each("compare B-A", "compare B -A", "compare B- A")).contains("spaces around")
}

test "a ban can't be missed because of a missing space or a word processor's punctuation" {
  expect mistake_in("treatments \"10 mg\" 10mg")
    == "3: the treatment 10mg is written as \"10 mg\" elsewhere"
  expect mistake_in("sites \"St Mary's\" \"St Mary’s\"")
    .ends_with("is written as \"St Mary's\" elsewhere")
  expect mistake_in("treatments 5-FU 5\u{2011}FU").ends_with("is written as 5-FU elsewhere")
}

// Each row has the ways to write one character of a name.
const spellings: List<List<Text>> = [
  ["a", "A"],
  ["é", "É", "e\u{301}"],
  ["1"],
  ["+"],
  ["'", "‘", "’", "\u{2bc}"],
  ["-", "\u{2010}", "\u{2011}", "\u{2012}", "\u{2013}", "\u{2014}", "\u{2212}"],
]

// What can follow a character without changing what the name says.
const gaps: List<Text> = ["", " ", "  ", "\u{a0}", "\u{200b}", "\u{ad}"]

type Choice = Int where 0 <= it <= 5
data Writing { spelling: u8, gap: Choice }

fn written(character: Choice, writing: Writing) -> Text {
  row = spellings[character]
  row[Int(writing.spelling) % row.size] + gaps[writing.gap]
}

test "a name is one level however it's typed, and one more character makes another" (
  factor: Factor,
  characters: [(Choice, Writing, Writing); 3],
  extra: Choice,
) {
  first = characters.map(((character, writing, _)) => written(character, writing)).join("")
  second = characters.map(((character, _, writing)) => written(character, writing)).join("")
  start = "compare B - A\n{factor.plural} \"{first}\" "
  outcome = mistake_in(start + "\"{second}\"")
  expect if first == second { outcome == "no mistake" } else { outcome.ends_with(" elsewhere") }
  expect mistake_in(start + "\"{second}{spellings[extra][0]}\"") == "no mistake"
}

test "a character that doesn't show isn't a spare site" {
  expect mistake_in("sites East \u{200b}") == "3: a name can't be blank"
}

test "a comma, a comment without its space or curly quotes don't invent spare levels" {
  expect mistake_in(
    each("sites North, East", "periods 1; 2", "sites East# opens in May", "sites “St Mary”")
  ).starts_with("3: expected only spaces between names")
}

// The ways that someone might end an item of a list, quote it, or begin a comment.
const separators: List<Text> = [" ", "\t", ", ", ",", " , ", "; "]

const quotes: List<(Text, Text)> = [
  ("", ""),
  ("\"", "\""),
  ("“", "”"),
  ("„", "“"),
  ("'", "'"),
  ("‘", "’"),
]

const comments: List<Text> = ["", " # not yet", " #not yet", "# not yet", "#not yet", ","]

test "a list of spare levels gives just the levels that were meant, or is refused" (
  factor: Factor,
  separator: Choice,
  comment: Choice,
  quote_style: u8,
) {
  (open, close) = quotes[Int(quote_style) % quotes.size]
  list = ["X", "Y"].map(name => "{open}{name}{close}").join(separators[separator])
  study = read(
    "{factor.plural} {list}{comments[comment]}\ngroup A A A 5\ngroup B B B 5\ncompare A - B"
  ) catch e {
    is_as_documented = separator <= 1 and comment <= 2 and open is "" | "\""
    expect e.line == 1 and not is_as_documented
    return
  }

  expect study.names.of(factor) == ["X", "Y", "A", "B"]
}

test "a name with punctuation can be in a group, and the line that's offered makes it a spare" {
  name = each("ward#2", "2,4-D", "a;b", "“x”", "'s-Gravenhage")
  expect mistake_in("compare B - A\ngroup {name} A 1 5") == "no mistake"
  ban = "compare B - A\nforbid {name} * *\n"
  message = mistake_in(ban)
  (_, some(offered)) = message.cut_text("add the line: ") else panic("the site is unknown")
  expect mistake_in(ban + offered) == "no mistake"
}
