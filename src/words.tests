fn texts(line: Str) -> List<Text> { split(line).map(word => word.text) }

expect texts("  group\t\"St Mary's\" 5-FU\u{a0}ward#2 40 # a \"comment")
  == ["group", "St Mary's", "5-FU", "ward#2", "40"]

expect texts("# nothing here").is_empty()
expect split(`* "*"`).map(word => word.is_symbol("*")) == [true, false]

test "a damaged word is refused" {
  expect split(`a "b c`) fails :open_quote
  expect split(each(`a"b"`, `"a"b`, `"a""b"`)) fails :stray_quote
  expect split(each(`""`, `" "`)) fails :blank_name
  expect split("a\u{1b}[2J") fails :control_character
}

test "a quoted name reads back as that name, and not as a symbol" {
  name = each("North", "St Mary's", "*", "+", "-", "#3", "a\u{a0}b", "Zürich")
  [word] = split(quote(name)) else panic("it's one word")
  expect word.text == name and not ["*", "+", "-"].any(symbol => word.is_symbol(symbol))
}

// A name is made of these, so that most names look like something else.
const pieces: List<Text> = ["a", "1", "*", "+", "-", "#", " ", "\u{a0}", "é", "'", "\\"]

type Piece = Int where 0 <= it <= 10

test "any names can be written on one line, and read back" (
  spellings: List<List<Piece>>,
  has_comment: Bool,
) {
  names = spellings
    .map(spelling => spelling.map(piece => pieces[piece]).join(""))
    .filter(name => not name.chars.all(c => c.is_space()))
  line = names.map(name => quote(name)).join(" ") + if has_comment { " # a \"note" } else { "" }
  expect texts(line) == names
  expect not split(line).any(word => ["*", "+", "-"].any(symbol => word.is_symbol(symbol)))
}

const unseen: List<Text> = [" ", "\u{a0}", "\u{ad}", "\u{200b}", "\u{2060}", "\u{3164}", "\u{feff}"]

type Unseen = Int where 0 <= it <= 6

test "a name is blank unless something in it shows" (before: List<Unseen>, after: List<Unseen>) {
  start = before.map(index => unseen[index]).join("")
  end = after.map(index => unseen[index]).join("")
  expect split("\"{start}{end}\"") fails :blank_name
  expect texts("\"{start}a{end}\"") == ["{start}a{end}"]
}
