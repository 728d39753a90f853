// Prints the pages, each on a sheet of its own.
part proofs/sheets

import ./layout { Row }
import ./pages { Footer, Page }
import ./script { is_single_line }
import ./wrapping { words }

// A form feed makes a printer start a new sheet.
pub const new_sheet = "\u{c}"

pub spec fn text_of(lines: [[u8]]) -> [u8] { lines.flat_map(line => line + ['\n']) }

// The lines that are printed for some pages. Each after the first begins with a form feed.
pub spec fn sheet_lines(all: [Page]) -> [[u8]] {
  last = all.last() else return []
  top = if all.size > 1 { "\u{c}".bytes } else { [] }
  number = (signed_decimal(last.number) + ['.']).pad_start(60, ' ')
  sheet_lines(all[..all.size - 1]) + [top, number, []] + script_on(last)
}

// The words that a reader finds in the dialogue column of some printed text.
pub spec fn read_aloud(text: [u8]) -> [[u8]] { text.parts('\n').flat_map(line => spoken_on(line)) }

spec fn spoken_on(line: [u8]) -> [[u8]] {
  opaque
  if line.skip(0, " ") == 10 { words(line) } else { [] }
}

// A transition ends at the right margin, so one that's 50 columns wide starts where dialogue does.
// So does a heading whose number has eight digits.
pub spec fn passes_for_dialogue(row: Row) -> Bool {
  row.kind is :transition | :heading and row.indent == 10
}

// Whether a reader can tell from its printed line if `row` is dialogue.
spec fn reads_true(row: Row) -> Bool {
  layout.is_in_column(row)
    and not passes_for_dialogue(row)
    and is_single_line(row.text, row.speaker)
}

// Whether that holds of all of a page, so that reading its dialogue column finds just what's
// spoken.
pub spec fn is_legible(page: Page) -> Bool {
  (every row in page.rows { reads_true(row) })
    and every name in page.repeated_name { not name.has('\n') }
}

pub fn pages_text(all: [Page]) -> Text {
  claim result == text_of(sheet_lines(all))

  // The dialogue column has just what's spoken in the rows.
  claim if every page in all { is_legible(page) } {
    read_aloud(result) == layout.spoken_in_rows(all.flat_map(page => page.rows))
  } by {
    sheets_read_back(all)
  }

  var output = ""
  for index, page in all {
    invariant output == text_of(sheet_lines(all[..index]))

    if index > 0 { output += new_sheet }
    output += page_text(page)
  }

  output
}

// The lines below a page's number.
spec fn script_on(page: Page) -> [[u8]] {
  // As printed, a page is as long as it was measured to be, and ends with its footer or last row.
  claim result.size == pages.lines_on(page)
  claim if page.footer is some(footer) {
    result.last() is some(line) and line.ends_with(footer.text)
  } else if page.rows.last() is some(row) {
    result.last() == row_line(row)
  }

  page.repeated_name.map(name => at_column(22, name))
    + row_lines(page.rows)
    + footer_lines(page.footer)
}

spec fn row_lines(rows: [Row]) -> [[u8]] {
  claim result.size == pages.lines_taken(rows)

  last = rows.last() else return []
  above = row_lines(rows[..rows.size - 1])
  line = row_line(last)
  if rows.size > 1 and last.is_spaced { above + [[], line] } else { above + [line] }
}

spec fn footer_lines(footer: Footer?) -> [[u8]] {
  shown = footer else return []
  [at_column(if shown == :more { 22 } else { 60 - shown.text.size }, shown.text)]
}

fn page_text(page: Page) -> Text {
  spec header = text_of([[], (signed_decimal(page.number) + ['.']).pad_start(60, ' '), []])
  claim result == header + text_of(script_on(page))

  var text = "\n" + "{page.number}.".pad_start(layout.page_width) + "\n\n"
  for at, name in page.repeated_name {
    invariant text == header + text_of(page.repeated_name[..at].map(row => at_column(22, row)))

    text += indented(layout.column(:speaker).indent, name)
  }

  spec top = text
  for at, row in page.rows {
    invariant text == top + text_of(row_lines(page.rows[..at]))

    if at > 0 and row.is_spaced { text += "\n" }
    text += row_text(row)
  }

  if page.footer is some(footer) { text += indented(footer_indent(footer), footer.text) }
  text
}

fn footer_indent(footer: Footer) -> Int {
  match footer {
    :more => layout.column(:speaker).indent
    :continued | :end_of_script | :end_of_scene => layout.page_width - footer.text.size
  }
}

spec fn row_line(row: Row) -> [u8] {
  if row.has_number {
    layout.number_text(row.scene) + row.text
  } else {
    at_column(row.indent, row.text)
  }
}

fn row_text(row: Row) -> Text {
  claim result == row_line(row) + ['\n']

  if row.has_number { return layout.scene_number(row.scene) + row.text + "\n" }
  indented(row.indent, row.text)
}

spec fn at_column(indent: Int, text: [u8]) -> [u8] { repeated_byte(' ', indent) + text }

fn indented(indent: Int, text: Str) -> Text {
  claim result == at_column(indent, text) + ['\n']

  " ".repeat(indent) + text + "\n"
}
