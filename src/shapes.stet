// What each typed line looks like. All that counts of its neighbors is a blank line or a
// break above it.
import unicode
import ./appearance {
  as_seen, is_invisible, is_unseen, is_visible, last_parentheses_start, shows, skip_invisible,
}
import ./names { bare_name }

// What a line is in the screenplay, and the mark that forces it.
pub table Kind | mark: Str {
  heading      | "."
  action       | "!"
  speaker      | "@"
  dialogue     | "~"
  direction    | "^"
  transition   | ">"
}

pub type Shape =
  | blank
  | page_break
  | forced(Kind)
  | like_heading
  | like_transition
  | capitals
  | parenthesized
  | plain

// `text` is the line without its mark, or the spaces around it.
pub data TypedLine { shape: Shape, text: Str } where shape == :blank or begins_with_word(text)

pub fn begins_with_word(text: Str) -> Bool { text.size > 0 and text[0] != ' ' }

const heading_openers: List<Text> = ["INT", "EXT", "INT/EXT", "EXT/INT", "I/E"]
const opener_ends = ascii_set(". ")
const fades: List<Text> = ["FADE IN", "FADE OUT", "FADE TO BLACK", "CUT TO BLACK"]

spec fn has_only_capitals(text: Str) -> Bool {
  (any char in text.chars { unicode.is_upper(char) })
    and every char in text.chars { goes_with_capitals(char) }
}

// Small letters don't, and nor do those of an alphabet that has no capitals. But writers keep
// three of them, as in "Nº 1", "Mª JOSÉ" and "WEIß".
spec fn goes_with_capitals(char: Char) -> Bool {
  if char is 'º' | 'ª' | 'ß' or unicode.is_default_ignorable(char) { return true }
  not unicode.is_lower(char) and unicode.category(char) != :other_letter
}

spec fn has_small_letter(text: Str) -> Bool {
  any char in text.chars { unicode.is_lower(char) and char is not 'º' | 'ª' | 'ß' }
}

pub fn read_lines(lines: [Str]) -> List<TypedLine> {
  // A line opens a paragraph if it's the first, or follows a blank one or a break.
  claim result.size == lines.size
  claim every i in 0..lines.size {
    opens_paragraph = i == 0 or result[i - 1].shape is :blank | :page_break
    result[i] == read_line(lines[i], opens_paragraph)
  }

  claim every i in 0..lines.size { lines[i].has('\n') or not result[i].text.has('\n') }

  var typed = List<TypedLine>()
  typed.reserve(lines.size)
  for at, line in lines {
    opens_paragraph = at == 0 or typed[at - 1].shape is :blank | :page_break
    typed.push(read_line(line, opens_paragraph))
  }

  typed
}

fn read_line(line: Str, opens_paragraph: Bool) -> TypedLine {
  spec typed = unicode.trim(line)
  spec shown = skip_invisible(typed)

  // Only a mark, what's invisible before it and the spaces at either end are taken off. Only a mark
  // forces a kind.
  claim if result.shape is :forced(kind) {
    shown.strip_prefix(kind.mark) is some(rest) and result.text == unicode.trim(rest)
  } else {
    result.text == typed
  }

  // A mark always does, unless it's alone or doubled, or it's a dot that's part of the text.
  claim every kind: Kind {
    if shown.strip_prefix(kind.mark) is some(rest) and shows(rest) {
      has_lone_dot =
        skip_invisible(rest).starts_with(".") and not skip_invisible(rest).starts_with("..")
      is_number = rest[0].is_digit() and (not opens_paragraph or has_small_letter(rest))
      is_text = rest.starts_with(kind.mark) or (kind == :heading and (is_number or has_lone_dot))
      (result.shape == :forced(kind)) == not is_text
    }
  }

  claim line.has('\n') or not result.text.has('\n')

  // A line with something to see is never taken for a blank one.
  claim if result.shape == :blank { not shows(typed) }

  // A break hides no text: all that shows of it is three or more equals signs.
  claim if result.shape == :page_break {
    typed.count("=") >= 3 and every char in typed.chars { char == '=' or not is_visible(char) }
  }

  // Apart from its extensions, a line in capitals has only capitals. No such line is missed.
  claim if result.shape is :capitals | :plain {
    (result.shape == :capitals) == has_only_capitals(bare_name(typed))
  }

  text = unicode.trim(line)
  marked = skip_invisible(text)
  if forced_kind(marked, opens_paragraph) is some(kind) {
    return TypedLine { shape: :forced(kind), text: unicode.trim(marked.trim_prefix(kind.mark)) }
  }

  TypedLine { shape: unmarked_shape(text), text }
}

fn forced_kind(text: Str, opens_paragraph: Bool) -> Kind? {
  for kind in Kind.all {
    if text.strip_prefix(kind.mark) is some(rest)
        and not is_punctuation(kind.mark, rest, opens_paragraph) {
      return kind
    }
  }

  none
}

// Tells a mark from the start of "!", "!!!", "...and", ". . . and" or ".45 caliber".
fn is_punctuation(mark: Str, rest: Str, opens_paragraph: Bool) -> Bool {
  if is_invisible(rest) or rest.starts_with(mark) { return true }
  if mark != "." { return false }
  if rest[0].is_digit() and (not opens_paragraph or is_partly_small(rest)) { return true }
  next = skip_invisible(rest)
  next.starts_with(".") and not next.starts_with("..")
}

fn is_partly_small(text: Str) -> Bool {
  claim result == has_small_letter(text)

  text.chars.any(char => unicode.is_lower(char) and not is_kept_among_capitals(char))
}

fn is_kept_among_capitals(char: Char) -> Bool { char is 'º' | 'ª' | 'ß' }

fn unmarked_shape(text: Str) -> Shape {
  if is_invisible(text) { return :blank }
  if is_page_break(text) { return :page_break }
  seen = as_seen(text)
  if opens_like_heading(seen) { return :like_heading }
  if last_parentheses_start(seen) == 0 { return :parenthesized }
  if not is_in_capitals(bare_name(text)) { return :plain }
  if is_transition(seen) { :like_transition } else { :capitals }
}

// Whether all that shows is three or more equals signs, with no space between them.
fn is_page_break(text: Str) -> Bool {
  text.chars.all(char => char == '=' or is_unseen(char))
    and text.count("=") >= 3
    and not as_seen(text).has(' ')
}

fn opens_like_heading(text: Str) -> Bool {
  end = text.find_in(opener_ends) else return false
  heading_openers.has(text[..end])
}

fn is_transition(text: Str) -> Bool {
  text.ends_with(" TO:") or fades.has(text.trim_suffix(":").trim_suffix("."))
}

// Whether a transition begins with the words FADE IN, and not with FADE INTO or the like.
pub fn is_fade_in(text: Str) -> Bool {
  seen = as_seen(text)
  (opening, _) = unicode.split_prefix_where(seen, char => char == ' ' or unicode.is_letter(char))
  opening == "FADE IN" or opening.starts_with("FADE IN ")
}

fn is_in_capitals(text: Str) -> Bool {
  claim result == has_only_capitals(text)

  var has_capital = false
  for char in text.chars {
    invariant (has_capital or any next in _rest.chars { unicode.is_upper(next) })
      == any each in text.chars { unicode.is_upper(each) }
    invariant (every next in _rest.chars { goes_with_capitals(next) })
      == every each in text.chars { goes_with_capitals(each) }

    if unicode.is_upper(char) { has_capital = true }
    if is_kept_among_capitals(char) or unicode.is_default_ignorable(char) { continue }
    if unicode.is_lower(char) or unicode.category(char) == :other_letter { return false }
  }

  has_capital
}
