// Breaks a line of text into rows that fit a column.
import unicode

// All that shows of a text on paper.
pub spec fn ink(text: [u8]) -> [u8] { text.filter(byte => byte != ' ') }

// Rows end between words. Only a word that's wider than the column is cut.
pub fn wrap(text: Str, width: Int) -> List<Str> {
  require width >= 2  // The widest character has to fit.

  // Nothing but spaces is lost, and nothing is repeated or moved.
  claim result.flat_map(row => ink(row)) == ink(text)

  var rows = List<Str>(), rest = skip_spaces(text)
  while not rest.is_empty() {
    invariant rows.flat_map(row => ink(row)) + ink(rest) == ink(text)

    end = first_row_end(rest, width)
    prove ink(rest[..end]) + ink(rest[end..]) == ink(rest)
    rows.push(rest[..end])
    rest = skip_spaces(rest[end..])
  }

  rows
}

fn skip_spaces(text: Str) -> Str {
  claim ink(result) == ink(text)

  text[text.skip(0, " ")..]
}

fn first_row_end(text: Str, width: Int) -> Int {
  var end = 0, columns = 0, is_in_word = false, word_end: Int? = none
  for grapheme in unicode.graphemes(text) {
    if grapheme == " " and is_in_word { word_end = end }
    is_in_word = grapheme != " "
    columns += unicode.display_width(grapheme)
    if columns > width {
      return word_end else if end > 0 { end } else { bytes_that_fit(grapheme, width) }
    }

    end += grapheme.size
  }

  end
}

// A letter can carry any number of marks that take up room, so even one grapheme may be too wide.
// Returns how many of its bytes fit.
fn bytes_that_fit(grapheme: Str, width: Int) -> Int {
  var end = 0, columns = 0
  for char in grapheme.chars {
    columns += unicode.char_width(char)
    if columns > width { break }
    end += char.utf8_size()
  }

  end
}
