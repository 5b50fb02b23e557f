// Splits a line of a study file into words, and writes a name so that it reads back as one.
import scan
import unicode

// A word in quotes is always a name, even if it looks like a sign or a wildcard.
pub data Word { text: Text, is_quoted: Bool = false }

pub table WordError | message: Str {
  open_quote        | "a quote isn't closed"
  stray_quote       | "quotes go around a whole name, with a space on each side"
  stray_line_break  | "a line has to end with LF or CR LF, and this one holds another line break"
  blank_name        | "a name can't be blank"
  control_character | "a name can't hold a control character"
}

pub fn Word.is_symbol(self, symbol: Str) -> Bool { not @is_quoted and @text == symbol }

pub fn is_visible(c: Char) -> Bool { not c.is_space() and not unicode.is_default_ignorable(c) }

// A # at the start of a word begins a comment.
pub fn split(line: Str) -> List<Word> {
  // An editor would show what follows as a new line, so a comment mustn't swallow it.
  if line.chars.any(c => c is '\r' | '\u{b}' | '\u{c}' | '\u{85}' | '\u{2028}' | '\u{2029}') {
    fail WordError.stray_line_break
  }

  var scanner = scan.new(line), words = List<Word>()
  loop {
    _ = scanner.eat_chars_while(c => c.is_space())
    if scanner.is_at_end() or scanner.eat("#") { return words }
    words.push(read_word(edit scanner))
  }
}

fn read_word(edit scanner: scan.Scanner) -> Word {
  is_quoted = scanner.eat(`"`)
  text: Text = scanner.eat_chars_while(c => c != '"' and (is_quoted or not c.is_space()))
  if is_quoted and not scanner.eat(`"`) { fail WordError.open_quote }
  if scanner.peek() is some(next) and not next.is_space() { fail WordError.stray_quote }
  if not text.chars.any(is_visible) { fail WordError.blank_name }
  if text.chars.any(c => c.is_unsafe_to_print()) { fail WordError.control_character }
  Word { text, is_quoted }
}

// The text has a mark that could have been meant to begin a comment, end a name or quote one.
pub fn has_punctuation(text: Str) -> Bool {
  is_in_single_quotes = text.starts_with("'") or text.starts_with("‘")
  is_in_single_quotes or text.chars.any(c => c is '#' | ',' | ';' | '“' | '”' | '„')
}

pub fn quote(name: Str) -> Text {
  is_special = name is "*" | "+" | "-" or has_punctuation(name)
  if is_special or name.chars.any(c => c.is_space()) { "\"{name}\"" } else { name }
}
