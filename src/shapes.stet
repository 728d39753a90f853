// What one typed line looks like, before its neighbors are considered.
import unicode

// What a line is in the screenplay, and the mark that forces it.
pub table Kind | mark: Str {
  heading      | "."
  action       | "!"
  speaker      | "@"
  dialogue     | "~"
  direction    | "^"
  transition   | ">"
}

pub type Shape =
  | blank
  | forced(Kind)
  | like_heading
  | like_transition
  | capitals
  | parenthesized
  | plain

// `text` is the line without its mark, or the spaces around it.
pub data TypedLine { shape: Shape, text: Str }

const heading_openers: List<Text> = ["INT", "EXT", "INT/EXT", "EXT/INT", "I/E"]
const opener_ends = ascii_set(". ")
const fades: List<Text> = ["FADE IN", "FADE OUT", "FADE TO BLACK", "CUT TO BLACK"]

spec fn shows(text: Str) -> Bool {
  any char in text.chars {
    not char.is_space() and not unicode.is_default_ignorable(char)
  }
}

spec fn has_only_capitals(text: Str) -> Bool {
  (any char in text.chars { unicode.is_upper(char) })
    and every char in text.chars { goes_with_capitals(char) }
}

// Small letters don't, and nor do those of an alphabet that has no capitals. But writers keep
// three of them, as in "Nº 1", "Mª JOSÉ" and "WEIß".
spec fn goes_with_capitals(char: Char) -> Bool {
  char is 'º' | 'ª' | 'ß' or not (unicode.is_lower(char) or unicode.category(char) == :other_letter)
}

pub fn read_line(line: Str) -> TypedLine {
  spec typed = unicode.trim(line)

  // Only a mark and the spaces at either end are taken off, and only a mark forces a kind.
  claim if result.shape is :forced(kind) {
    typed.strip_prefix(kind.mark) is some(rest) and result.text == unicode.trim(rest)
  } else {
    result.text == typed
  }

  // A mark always does, unless it's alone or doubled, or it's a dot that's part of the text.
  claim every kind: Kind {
    if typed.strip_prefix(kind.mark) is some(rest) and shows(rest) {
      is_text = rest.starts_with(kind.mark)
        or (kind == :heading and (rest[0].is_digit() or rest.starts_with(" .")))
      (result.shape == :forced(kind)) == not is_text
    }
  }

  claim line.has('\n') or not result.text.has('\n')

  // A line with something to see is never taken for a blank one.
  claim if result.shape == :blank { not shows(typed) }

  // Apart from its extensions, a line in capitals has only capitals. No such line is missed.
  claim if result.shape is :capitals | :plain {
    (result.shape == :capitals) == has_only_capitals(bare_name(typed))
  }

  text = unicode.trim(line)
  if forced_kind(text) is some(kind) {
    return TypedLine { shape: :forced(kind), text: unicode.trim(text.trim_prefix(kind.mark)) }
  }

  TypedLine { shape: unmarked_shape(text), text }
}

fn forced_kind(text: Str) -> Kind? {
  for kind in Kind.all {
    if text.strip_prefix(kind.mark) is some(rest) and not is_punctuation(kind.mark, rest) {
      return kind
    }
  }

  none
}

// Tells a mark from the start of "!", "!!!", "...and", ". . . and" or ".45 caliber".
fn is_punctuation(mark: Str, rest: Str) -> Bool {
  if is_invisible(rest) or rest.starts_with(mark) { return true }
  mark == "." and (rest[0].is_digit() or rest.starts_with(" ."))
}

fn unmarked_shape(text: Str) -> Shape {
  if is_invisible(text) { return :blank }
  if opens_like_heading(text) { return :like_heading }
  if last_parentheses_start(text) == 0 { return :parenthesized }
  if not is_in_capitals(bare_name(text)) { return :plain }
  if is_transition(text) { :like_transition } else { :capitals }
}

// Pasted text may have lines that look blank, but hold something such as a zero-width space.
fn is_invisible(text: Str) -> Bool {
  text.chars.all(char => char.is_space() or unicode.is_default_ignorable(char))
}

fn opens_like_heading(text: Str) -> Bool {
  end = text.find_in(opener_ends) else return false
  heading_openers.has(text[..end])
}

fn is_transition(text: Str) -> Bool {
  text.ends_with(" TO:") or fades.has(text.trim_suffix(":").trim_suffix("."))
}

fn is_in_capitals(text: Str) -> Bool {
  claim result == has_only_capitals(text)

  var has_capital = false
  for char in text.chars {
    invariant (has_capital or any next in _rest.chars { unicode.is_upper(next) })
      == any each in text.chars { unicode.is_upper(each) }
    invariant (every next in _rest.chars { goes_with_capitals(next) })
      == every each in text.chars { goes_with_capitals(each) }

    if char is 'º' | 'ª' | 'ß' { continue }
    if unicode.is_lower(char) or unicode.category(char) == :other_letter { return false }
    if unicode.is_upper(char) { has_capital = true }
  }

  has_capital
}

// If the text ends with a closing parenthesis, returns the position of the one that opened it.
fn last_parentheses_start(text: Str) -> Int? {
  if not text.ends_with(")") { return none }
  var depth = 0
  for at, byte in reverse text.bytes {
    if byte == ')' { depth += 1 }
    if byte == '(' { depth -= 1 }
    if depth == 0 { return at }
  }

  none
}

// Returns a speaker's name without extensions such as "(V.O.)" and "(cont'd)".
pub fn bare_name(speaker: Str) -> Str {
  claim if not speaker.ends_with(")") { result == speaker }

  var name = speaker
  while last_parentheses_start(name) is some(start) and start > 0 {
    name = unicode.trim(name[..start])
  }

  name
}
