expect wrap("one two three", 7) == ["one two", "three"]
expect wrap("one two three", 6) == ["one", "two", "three"]
expect wrap("one.  Two     three", 10) == ["one.  Two", "three"]
expect wrap("", 5).is_empty()

test "a word is cut only if it's wider than the column" {
  expect wrap("oh nooooooo way", 6) == ["oh", "nooooo", "oo way"]
}

test "a row may end before a word that begins with a joiner or an accent" {
  word = each("\u{200c}cdef", "\u{301}cdef")
  expect wrap("abc {word}", 6) == ["abc", word]
}

test "width is counted in columns, and accents stay on their letters" {
  expect wrap("你好世界啊", 5) == ["你好", "世界", "啊"]
  expect wrap("e\u{301}e\u{301}e\u{301}", 2) == ["e\u{301}e\u{301}", "e\u{301}"]
}

test "a single grapheme that's too wide is cut" {
  expect wrap("\u{1100}".repeat(3), 4) == ["\u{1100}\u{1100}", "\u{1100}"]
}

test "a piece of a grapheme leaves room for an emoji that's wider than its parts" {
  expect wrap("❤\u{fe0f}" + "\u{903}".repeat(4), 4) == ["❤\u{fe0f}\u{903}\u{903}", "\u{903}\u{903}"]
}

type Width = Int where 8 <= it <= 40
type WordSize = Int where 1 <= it <= 8

test "every row fits, and none is empty" (text: Text, width: Width) {
  for row in wrap(text, width) {
    expect not row.is_empty() and unicode.display_width(row) <= width
  }
}

test "words stay whole, and each row takes all that it can" (sizes: List<WordSize>, width: Width) {
  words = sizes.map(size => "abcdefgh"[..size])
  var expected = List<Text>()
  for word in words {
    if expected.last() is some(row) and row.size + 1 + word.size <= width {
      expected[expected.size - 1] += " {word}"
    } else {
      expected.push(word)
    }
  }

  text = words.join(" ")
  expect wrap(text, width).join("\n") == expected.join("\n")
}

type AnyWordSize = Int where 1 <= it <= 100

test "only a word that's too wide is cut, at the column's edge" (
  sizes: List<AnyWordSize>,
  width: Width,
) {
  words = sizes.map(size => "abcdefghij".repeat(10).first_bytes(size) + "")
  expected = words.flat_map(word => word.bytes.chunks(width).map(piece => piece.utf8_lossy()))
  text = words.join("  ")
  expect wrap(text, width).flat_map(row => row.words().map(word => "{word}")) == expected
}

// What graphemes of any length are made of.
table Joinable | text: Str {
  letter       | "a"
  accent       | "\u{301}"
  vowel_sign   | "\u{903}"
  jamo         | "\u{1100}"
  conjunct     | "\u{915}\u{94d}"
  prefix       | "\u{600}"
  man          | "👨"
  joined_man   | "👨\u{200d}"
  joined_heart | "❤\u{fe0f}\u{200d}"
  joiner       | "\u{200d}"
  selector     | "\u{fe0f}"
  skin_tone    | "🏽"
  flag_letter  | "🇦"
}

type RunLength = Int where 1 <= it <= 200
type Runs = List<(Joinable, RunLength)> where it.size <= 6

test "every piece of a grapheme fits, whatever it begins with" (runs: Runs, width: Width) {
  start = each("", "❤", "❤\u{fe0f}", "1\u{fe0f}\u{20e3}", "☝🏽", "🇦🇧")
  word = start + runs.map(((part, length)) => part.text.repeat(length)).join("")
  for row in wrap(word, width) { expect unicode.display_width(row) <= width }
}

// A slow model of `fitting_size`, which measures each grapheme to its very end.
fn fitting_size_slowly(text: Str, width: Int) -> Int {
  graphemes = unicode.graphemes(text).list()
  pieces: List<Text> = if unicode.display_width(graphemes[0]) > width {
    graphemes[0].char_list().map(char => "{char}")
  } else {
    graphemes.map(grapheme => "{grapheme}")
  }

  var size = 0, columns = 0
  for piece in pieces {
    columns += unicode.display_width(piece)
    if columns <= width { size += piece.size }
  }

  if unicode.display_width(text[..size]) <= width { return size }

  // Give back the last character that takes up room, and any that follow it.
  (shown, _) = unicode.split_suffix_where(text[..size], char => unicode.char_width(char) == 0)
  unicode.char_indices(shown).list()[shown.char_count() - 1].0
}

test "a word is cut as if all of it were measured, however long its graphemes" (
  runs: Runs,
  width: Width,
) {
  word = runs.map(((part, length)) => part.text.repeat(length)).join("")
  var rest = word[..]
  while not rest.is_empty() {
    size = fitting_size(rest, width)
    expect size == fitting_size_slowly(rest, width)
    rest = rest[size..]
  }
}

// What a run with no ordinary space is made of. A joint is a space or a dash that may end a row.
type Role = letter_or_digit | joint | neither

table Glyph        | text: Str   | columns: Int | role: Role {
  letter           | "a"         | 1            | :letter_or_digit
  accented         | "e\u{301}"  | 1            | :letter_or_digit
  wide_letter      | "你"        | 2            | :letter_or_digit
  digit            | "7"         | 1            | :letter_or_digit
  arabic_digit     | "٣"         | 1            | :letter_or_digit
  hyphen           | "-"         | 1            | :joint
  en_dash          | "–"         | 1            | :joint
  em_dash          | "—"         | 1            | :joint
  accented_dash    | "—\u{301}"  | 1            | :joint
  no_break_space   | "\u{a0}"    | 1            | :joint
  em_space         | "\u{2003}"  | 1            | :joint
  narrow_space     | "\u{202f}"  | 1            | :joint
  wide_space       | "\u{3000}"  | 2            | :joint
  no_break_hyphen  | "\u{2011}"  | 1            | :neither
  zero_width_space | "\u{200b}"  | 0            | :neither
  dot              | "."         | 1            | :neither
  heart            | "❤\u{fe0f}" | 2            | :neither
}

fn spelled(run: [Glyph]) -> Text { run.map(glyph => glyph.text).join("") }

// A slow model of how a run is cut, which tries each place where a row could end.
fn cut_slowly(run: [Glyph], width: Int) -> List<Text> {
  var margin = 0, last_joint: Int? = none
  for at, glyph in run {
    if run[..=at].sum(each => each.columns) > width { break }
    margin = at + 1
    if glyph.role == :joint and run[..at].any(each => each.role == :letter_or_digit) {
      last_joint = at + 1
    }
  }

  if margin == run.size { return [spelled(run)] }
  end = last_joint else margin
  [spelled(run[..end])] + cut_slowly(run[end..], width)
}

type GlyphCount = Int where 1 <= it <= 12
type Stretches = List<(Glyph, GlyphCount)> where 1 <= it.size <= 20

test "a run is cut after the last space or dash that serves, or else at the margin" (
  stretches: Stretches,
  width: Width,
) {
  run = stretches.flat_map(((glyph, count)) => List.filled(count, glyph))
  pieces = cut_slowly(run, width)
  expect wrap(spelled(run), width).map(row => "{row}") == pieces

  // It starts on a new row, and a word follows its last piece if there's room.
  if pieces.size == 1 { return }
  last = pieces[pieces.size - 1]
  gap = if unicode.display_width(last) + 3 <= width { " " } else { "\n" }
  expect wrap("Oh {spelled(run)} no", width).join("\n") == "Oh\n{pieces.join("\n")}{gap}no"
}
