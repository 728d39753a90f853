// What a reader sees in a piece of text. Pasted text may hold characters that the writer can't see,
// such as a zero-width space, and those mustn't change what a line is or whose name it has.
import unicode

pub spec fn shows(text: Str) -> Bool {
  any char in text.chars { is_visible(char) }
}

spec fn visible_count(text: Str) -> Int {
  utf8_chars(text).count(code => Char.of(u32.wrap(code)) is some(char) and is_visible(char))
}

pub spec fn is_visible(char: Char) -> Bool {
  not char.is_space() and not unicode.is_default_ignorable(char)
}

pub fn is_unseen(char: Char) -> Bool { char.is_space() or unicode.is_default_ignorable(char) }

pub fn is_invisible(text: Str) -> Bool { text.chars.all(char => is_unseen(char)) }

pub fn skip_invisible(text: Str) -> Str {
  // Nothing that shows is skipped.
  claim text.ends_with(result) and visible_count(result) == visible_count(text)

  var start = 0
  for char in text.chars {
    invariant 0 <= start <= text.size and _rest == text[start..]
    invariant visible_count(_rest) == visible_count(text)

    if not is_unseen(char) { break }
    start += char.utf8_size()
  }

  text[start..]
}

// Returns the words that a reader sees in `text`, with one ordinary space between them.
pub fn as_seen(text: Str) -> Text {
  var shown = ""
  for char in text.chars {
    if not unicode.is_default_ignorable(char) { shown.push_char(char) }
  }

  unicode.words(shown).join(" ")
}

// If the text ends with a closing parenthesis, returns the position of the one that opened it.
pub fn last_parentheses_start(text: Str) -> Int? {
  (_, some(after)) = text.cut_last(')') else return none
  if not is_invisible(after) { return none }
  var depth = 0
  for at, byte in reverse text.bytes[..text.size - after.size] {
    if byte == ')' { depth += 1 }
    if byte == '(' { depth -= 1 }
    if depth == 0 { return at }
  }

  none
}
