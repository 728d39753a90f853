// Sets each line of the screenplay in its column, as rows that are ready to go on pages.
part proofs/layout

import unicode
import ./scenes { Kept, is_kept }
import ./script { Line, is_single_line }
import ./shapes { Kind }
import ./wrapping { words, words_in_column }

// Six inches of 12-point Courier.
pub const page_width = 60

// One printed row of a Line.
pub data Row {
  kind: Kind,
  text: Str,
  indent: Int,
  is_spaced: Bool,    // whether there's a blank line above it, unless it's first on its page
  starts_page: Bool,  // whether it's the first row after a break
  speaker: Str?,      // for dialogue or a direction, the name at the top of its speech
  scene: Int,
  has_number: Bool,  // whether the scene's number is printed in place of the indent
}

pub data Column { indent: Int, width: Int }

pub table column(kind: Kind) -> Column {
  :heading or :action or :transition => Column { indent: 0, width: page_width }
  :speaker                           => Column { indent: 22, width: 38 }
  :direction                         => Column { indent: 16, width: 25 }
  :dialogue                          => Column { indent: 10, width: 35 }
}

pub spec fn spoken_in_lines(lines: [Line]) -> [[u8]] {
  lines.flat_map(line => if_spoken(line.kind, words_in_column(line.text, 35)))
}

pub spec fn spoken_in_rows(rows: [Row]) -> [[u8]] {
  rows.flat_map(row => if_spoken(row.kind, words(row.text)))
}

spec fn if_spoken(kind: Kind, texts: [[u8]]) -> [[u8]] {
  if kind == :dialogue { texts } else { [] }
}

pub spec fn kept_lines(lines: [Line], kept: Kept) -> [Line] {
  lines.filter(line => is_kept(line.scene, kept))
}

pub spec fn kept_rows(rows: [Row], kept: Kept) -> [Row] {
  rows.filter(row => is_kept(row.scene, kept))
}

// A word, with the kind of line that it's in, the name that it's spoken under and its scene.
pub spec data Word { kind: Kind, speaker: Str?, scene: Int, text: [u8] }

pub spec fn words_in_lines(lines: [Line], is_numbered: Bool) -> [Word] {
  lines.flat_map(line => words_in_line(line, is_numbered))
}

spec fn words_in_line(line: Line, is_numbered: Bool) -> [Word] {
  as_words(line.kind, line.speaker, line.scene, texts_in_line(line, is_numbered))
}

spec fn texts_in_line(line: Line, is_numbered: Bool) -> [[u8]] {
  taken = if is_numbered and line.kind == :heading { number_text(line.scene).size } else { 0 }
  words_in_column(line.text, column(line.kind).width - taken)
}

pub spec fn number_text(scene: Int) -> [u8] { signed_decimal(scene) + ". " }

pub spec fn words_in_rows(rows: [Row]) -> [Word] {
  rows.flat_map(row => as_words(row.kind, row.speaker, row.scene, words(row.text)))
}

spec fn as_words(kind: Kind, speaker: Str?, scene: Int, texts: [[u8]]) -> [Word] {
  texts.map(text => Word { kind, speaker, scene, text })
}

// Where the breaks are, as the number of words above each.
pub spec fn breaks_in_lines(lines: [Line], is_numbered: Bool) -> [Int] {
  last = lines.last() else return []
  above = lines[..lines.size - 1]
  before = breaks_in_lines(above, is_numbered)
  if last.starts_page { before + [words_in_lines(above, is_numbered).size] } else { before }
}

pub spec fn breaks_in_rows(rows: [Row]) -> [Int] {
  last = rows.last() else return []
  above = rows[..rows.size - 1]
  before = breaks_in_rows(above)
  if last.starts_page { before + [words_in_rows(above).size] } else { before }
}

// Dialogue starts at column 10, and nothing else does, unless it's a transition that reaches there
// or a heading whose number does.
pub spec fn is_in_column(row: Row) -> Bool {
  row.text.size > 0
    and row.text[0] != ' '
    and (row.kind is :transition | :heading or (row.kind == :dialogue) == (row.indent == 10))
    and (row.kind == :heading or not row.has_number)
}

// All of a heading's rows start just to the right of its number, and no other row has a number.
pub spec fn is_lined_up(row: Row, is_numbered: Bool) -> Bool {
  if is_numbered and row.kind == :heading { return row.indent == number_text(row.scene).size }
  not row.has_number and (row.kind != :heading or row.indent == 0)
}

// One person's speech never runs into another's, since a name comes between them.
pub spec fn are_speeches_apart(rows: [Row]) -> Bool {
  every i in 1..rows.size { script.may_adjoin(rows[i - 1].speaker, rows[i].speaker) }
}

pub fn lay_out(lines: [Line], is_numbered: Bool = false) -> List<Row> {
  // Every word of every kind of line is in the rows once, in order.
  claim words_in_rows(result) == words_in_lines(lines, is_numbered)

  // Dialogue can be told by its column, and each row is a single line.
  claim every row in result { is_in_column(row) }
  claim if every line in lines { is_single_line(line.text, line.speaker) } {
    every row in result { is_single_line(row.text, row.speaker) }
  }

  claim every row in result { is_lined_up(row, is_numbered) }

  // Speeches that are apart stay apart, so long as what's between them gets a row.
  claim if script.all_begin_with_words(lines) and script.are_speeches_apart(lines) {
    are_speeches_apart(result)
  }

  // Each break stays between the same two words, and none is added.
  claim if script.all_begin_with_words(lines) {
    breaks_in_rows(result) == breaks_in_lines(lines, is_numbered)
  }

  var rows = List<Row>()
  for at, line in lines {
    invariant if script.all_begin_with_words(lines) and script.are_speeches_apart(lines) {
      are_speeches_apart(rows)
        and if at == 0 {
          rows.is_empty()
        } else {
          rows.size > 0 and rows[rows.size - 1].speaker == lines[at - 1].speaker
        }
    }

    more = rows_of(line, is_numbered)
    proof only_the_first_breaks(rows, more)
    rows.append(more)
  }

  rows
}

fn rows_of(line: Line, is_numbered: Bool) -> List<Row> {
  claim words_in_rows(result) == words_in_line(line, is_numbered)
  claim every row in result { row.kind == line.kind and row.speaker == line.speaker }
  claim if shapes.begins_with_word(line.text) { result.size > 0 }
  claim every row in result {
    is_in_column(row) and (line.text.has('\n') or not row.text.has('\n'))
  }

  claim every i, row in result { row.starts_page == (line.starts_page and i == 0) }

  // A numbered heading has its number on its first row, and only there.
  claim every row in result { is_lined_up(row, is_numbered) }
  claim every i, row in result {
    row.has_number == (is_numbered and line.kind == :heading and i == 0)
  }

  var rows = List<Row>()
  has_number = is_numbered and line.kind == :heading
  number_width = if has_number { scene_number(line.scene).size } else { 0 }

  // By custom, FADE IN is the one transition that stays on the left.
  is_on_right = line.kind == :transition and not shapes.is_fade_in(line.text)
  texts = wrapping.wrap(line.text, column(line.kind).width - number_width)
  for at, text in texts {
    invariant words_in_rows(rows)
      == as_words(line.kind, line.speaker, line.scene, texts[..at].flat_map(row => words(row)))

    rows.push(Row {
      kind: line.kind,
      text,
      indent: number_width + indent_of(line.kind, text, is_on_right, is_first: at == 0),
      is_spaced: line.is_spaced and at == 0,
      starts_page: line.starts_page and at == 0,
      speaker: line.speaker,
      scene: line.scene,
      has_number: has_number and at == 0,
    })
  }

  rows
}

// What a heading begins with, in the list and on numbered pages.
pub fn scene_number(scene: Int) -> Text { "{scene}. " }

fn indent_of(kind: Kind, text: Str, is_on_right: Bool, is_first: Bool) -> Int {
  match kind {
    :transition if is_on_right => page_width - unicode.display_width(text)
    // A direction's later rows line up inside its opening parenthesis.
    :direction if not is_first => column(kind).indent + 1
    else => column(kind).indent
  }
}
