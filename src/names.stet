// The rules for speakers' names: what the list calls the person in a cue, when two cues are one
// person, and when a name already says CONT'D. A cue is a name as it's typed above a speech.
import unicode
import ./appearance { as_seen, last_parentheses_start, shows, skip_invisible }

// Returns a speaker's name without extensions such as "(V.O.)" and "(cont'd)".
pub fn bare_name(speaker: Str) -> Str {
  spec has_extension = speaker.cut_last(')').1 is some(after) and not shows(after)
  claim has_extension or result == speaker

  name_start = speaker.size - skip_invisible(speaker).size
  var name = speaker
  while last_parentheses_start(name) is some(start) and start > name_start {
    name = unicode.trim(name[..start])
  }

  name
}

// Returns a speaker's name with its numbers, as in "GUARD (2)", but without other extensions.
pub fn numbered_name(speaker: Str) -> Text {
  claim result.starts_with(bare_name(speaker))
  claim if bare_name(speaker) == speaker { result == speaker }

  name = bare_name(speaker)
  var rest = speaker, numbers = List<Text>()
  while rest.size > name.size and last_parentheses_start(rest) is some(start) {
    extension = as_seen(rest[start..])
    if is_number(extension) { numbers.push(" " + extension) }
    rest = unicode.trim(rest[..start])
  }

  var numbered: Text = name
  for number in reverse numbers { numbered += number }
  numbered
}

fn is_number(extension: Str) -> Bool {
  digits = extension.trim_prefix("(").trim_prefix("#").trim_suffix(")")
  not digits.is_empty() and digits.bytes.all(byte => byte.is_digit())
}

// `as_listed` and `key_of` only call the code, so the claims that use them take its word for who's
// who. That's tested in names.tests.
pub spec fn as_listed(cue: Str) -> Text {
  if numbered_name(cue) returns _ { numbered_name(cue) } else { cue }
}

pub spec fn is_same_person(a: Str, b: Str) -> Bool { key_of(a) == key_of(b) }

pub spec fn key_of(name: Str) -> Text {
  if person_key(name) returns _ { person_key(name) } else { "" }
}

// Two cues are one person just when they have the same key.
pub fn cue_key(cue: Str) -> Text {
  claim result == key_of(as_listed(cue))

  person_key(numbered_name(cue))
}

// Names that differ only in case, in spacing or in the style of their quotes and hyphens have the
// same key. Whether there's a space at all still counts, unless it's next to a dot or a #.
pub fn person_key(name: Str) -> Text {
  // The case is folded first, since that turns ŉ into an apostrophe and an n.
  key = with_plain_punctuation(unicode.name_key(as_seen(name)))
  key.replace(" .", ".").replace(". ", ".").replace(" #", "#").replace("# ", "#")
}

// Editors put each of these in place of the first of its group.
const quotes: List<Char> = ['"', '“', '”', '„', '\u{201f}']
const apostrophes: List<Char> = ['\'', '‘', '’', '‚', '‛', '\u{2bc}']
const hyphens: List<Char> = ['-', '\u{2010}', '\u{2011}']

// Returns `text` with its quotes, apostrophes and hyphens as they are on a keyboard.
fn with_plain_punctuation(text: Str) -> Text {
  var plain = ""
  for char in text.chars { plain.push_char(plain_form(char)) }
  plain
}

fn plain_form(char: Char) -> Char {
  if quotes.has(char) { return '"' }
  if apostrophes.has(char) { return '\'' }
  if hyphens.has(char) { '-' } else { char }
}

pub const contd = " (CONT'D)"

// What's shown of a name gets a (CONT'D) just when it has none of its own.
pub spec fn contd_after(shown: [u8]) -> [u8] {
  capitals = shown.upper_ascii()
  has_one = capitals.contains("CONT'D")
    or capitals.contains("CONT‘D")
    or capitals.contains("CONT’D")
    or capitals.contains("CONT‚D")
    or capitals.contains("CONT‛D")
    or capitals.contains("CONT\u{2bc}D")
  if has_one { [] } else { " (CONT'D)" }
}

// Returns what to add to a name that's repeated above the rest of a speech.
pub fn missing_contd(name: Str) -> Str {
  claim result == contd_after(name)

  capitals = name.upper_ascii()
  has_one = apostrophes.any(apostrophe => capitals.contains("CONT{apostrophe}D"))
  if has_one { "" } else { contd }
}
