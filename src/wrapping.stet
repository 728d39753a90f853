// Wraps a line of text into rows that fit a column.
part proofs/wrapping

import unicode

// All that shows of a text on paper.
pub spec fn ink(text: [u8]) -> [u8] { text.filter(byte => byte != ' ') }

// The runs of text between spaces.
pub spec fn words(text: [u8]) -> [[u8]] {
  opaque
  text.parts(' ').filter(word => word.size > 0)
}

// The words of a text as they're printed in a column: whole, unless they're wider than it is.
pub spec fn words_in_column(text: [u8], width: Int) -> [[u8]] {
  words(text).flat_map(word => pieces_of(word, width))
}

spec fn pieces_of(word: [u8], width: Int) -> [[u8]] {
  opaque

  claim result.flat_map(piece => piece) == word

  if is_text(word)
      and not fits(word, width)
      and 2 <= width <= Int.max_value()
      and cut(word, width) returns _ {
    return cut(word, width)
  }

  [word]
}

spec fn fits(text: [u8], width: Int) -> Bool {
  is_text(text) and unicode.display_width(text) <= width
}

spec fn is_text(bytes: [u8]) -> Bool { bytes.size <= 1 << 48 and is_utf8(bytes) }

// Rows end between words, which are the runs between ordinary spaces. Only a word that's wider than
// the column is cut.
pub fn wrap(text: Str, width: Int) -> List<Str> {
  require width >= 2  // The widest character has to fit.

  // Nothing but spaces is lost, and nothing is repeated or moved.
  claim result.flat_map(row => ink(row)) == ink(text)

  // No words are run together, and none that fits is cut in two.
  claim result.flat_map(row => words(row)) == words_in_column(text, width)

  // No line ending is added.
  claim text.has('\n') or every row in result { not row.has('\n') }

  // Each row begins with a word.
  claim every row in result { row.size > 0 and row[0] != ' ' }
  claim result.size <= words_in_column(text, width).size

  var rows = List<Str>(), rest = skip_spaces(text)
  while not rest.is_empty() {
    invariant every row in rows { row.size > 0 and row[0] != ' ' }
    invariant text.has('\n') or (not rest.has('\n') and every row in rows { not row.has('\n') })
    invariant rest.is_empty() or rest[0] != ' '
    invariant rows.flat_map(row => words(row)) + words_in_column(rest, width)
      == words_in_column(text, width)

    // Other words may follow the last piece of this one.
    word = first_word(rest)
    pieces = cut(word, width)
    start = word.size - pieces[pieces.size - 1].size
    end = row_end(rest, word.size, width, used: unicode.display_width(word[start..]))
    proof rows_have_the_words(rest, word.size, end, pieces, width)
    proof pieces_lack(pieces, ' ')
    proof pieces_lack(pieces, '\n')
    spec before = rows
    rows.extend(pieces[..pieces.size - 1])
    rows.push(rest[start..end])
    prove rows.flat_map(row => words(row))
      == before.flat_map(row => words(row))
        + pieces[..pieces.size - 1].flat_map(row => words(row))
        + words(rest[start..end])
    rest = skip_spaces(rest[end..])
  }

  proof spaces_have_no_words(rest)
  proof no_more_rows_than_words(rows)
  proof same_words_have_same_ink(rows, text, width)
  rows
}

fn skip_spaces(text: Str) -> Str {
  claim text.has('\n') or not result.has('\n')
  claim words(result) == words(text) and (result.is_empty() or result[0] != ' ')

  proof leading_spaces_add_no_words(text, text.skip(0, " "))
  text[text.skip(0, " ")..]
}

fn first_word(text: Str) -> Str { text[..text.find_or_end(' ')] }

// Returns where a row ends. Its first word ends at `from`, and has `used` that many columns.
fn row_end(text: Str, from: Int, width: Int, used: Size) -> Int {
  require 0 <= from <= text.size, from == text.size or text[from] == ' '
  claim from <= result <= text.size and (result == text.size or text[result] == ' ')
  claim every word in words(text[from..result]) { fits(word, width) }

  var end = from, columns: Int = used
  loop {
    invariant from <= end <= text.size and (end == text.size or text[end] == ' ') and columns >= 0

    start = text.skip(end, " ")
    word = first_word(text[start..])
    columns += start - end + unicode.display_width(word)
    if word.is_empty() or columns > width { return end }
    proof next_word(text, from, end, start, start + word.size)
    end = start + word.size
  }
}

// Returns the word whole if it fits, or else in pieces that do.
fn cut(word: Str, width: Int) -> List<Str> {
  require width >= 2
  claim result.flat_map(piece => piece.bytes) == word
  claim if fits(word, width) { result == [word] }
  claim if word.size > 0 {
    every piece in result { piece.size > 0 }
  }

  if unicode.display_width(word) <= width { return [word] }
  var pieces = List<Str>(), rest = word
  while not rest.is_empty() {
    end = piece_size(rest, width)
    pieces.push(rest[..end])
    rest = rest[end..]
  }

  pieces
}

// Returns how many bytes of `word` go on the next row. If it doesn't all fit, the row ends after
// its last joint, so long as a letter or a digit comes before that, and otherwise at the margin.
fn piece_size(word: Str, width: Int) -> Int {
  require width >= 2, word.size > 0
  claim 0 < result <= word.size

  margin = fitting_size(word, width)
  if margin == word.size { return margin }
  (through_joint, _) = unicode.split_suffix_where(word[..margin], char => not is_joint(char))
  if not through_joint.chars.any(char => unicode.is_letter(char) or unicode.is_digit(char)) {
    return margin
  }

  // An accent on the joint stays with it.
  start = unicode.grapheme_start(word[..margin], through_joint.size - 1)
  start + unicode.first_graphemes(word[start..margin], 1).size
}

// A joint holds ordinary words together in a run that has no ordinary space.
fn is_joint(char: Char) -> Bool { char.is_space() or char is '-' | '–' | '—' }

// Returns how many bytes of `text` fit in `width` columns, without parting a letter from its
// accents.
pub fn fitting_size(text: Str, width: Int) -> Int {
  require width >= 2, text.size > 0
  claim 0 < result <= text.size

  // One grapheme may go on for thousands of rows, so look only as far as it takes to fill this one.
  var reach = first_reach
  loop {
    front = text.first_bytes(reach)
    size = graphemes_that_fit(front, width)
    if size < front.size or front.size == text.size { return size }
    reach *= 2
  }
}

// How many bytes to look at first. This holds most rows, and only affects the speed.
const first_reach = 256

fn graphemes_that_fit(text: Str, width: Int) -> Int {
  require width >= 2, text.size > 0
  claim 0 < result <= text.size

  var end = 0, columns = 0
  for grapheme in unicode.graphemes(text) {
    columns += unicode.display_width(grapheme)
    if columns > width {
      return if end > 0 { end } else { bytes_that_fit(grapheme, width) }
    }

    end += grapheme.size
  }

  end
}

// A letter can carry any number of signs that take up room, so even one grapheme may be too wide.
// Returns how many of its bytes fit.
fn bytes_that_fit(grapheme: Str, width: Int) -> Int {
  require width >= 2, grapheme.size > 0
  claim 0 < result <= grapheme.size

  var end = 0, end_before = 0, columns = 0
  for char in grapheme.chars {
    char_width = unicode.char_width(char)
    columns += char_width
    if columns > width { break }
    if char_width > 0 { end_before = end }
    end += char.utf8_size()
  }

  // An emoji such as a heart with U+FE0F is a column wider than its characters are apart.
  if end_before > 0 and unicode.display_width(grapheme[..end]) > width { end_before } else { end }
}
