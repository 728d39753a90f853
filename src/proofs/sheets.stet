// Facts about what a reader finds in the dialogue column of the printed pages.
part of sheets

// Whether `lines` have no line endings in them, and have just `spoken` in the dialogue column.
spec fn say(lines: [[u8]], spoken: [[u8]]) -> Bool {
  (every line in lines { not line.has('\n') }) and lines.flat_map(line => spoken_on(line)) == spoken
}

proof fn blank_text_is_silent() { claim spoken_on([]).size == 0 and read_aloud([]).size == 0 }

proof fn text_has_its_lines(lines: [[u8]], rest: [u8]) {
  require every line in lines { not line.has('\n') }
  claim (text_of(lines) + rest).parts('\n') == lines + rest.parts('\n')
  decreases lines.size

  if lines.last() is some(last) {
    front = lines[..lines.size - 1]
    text_has_its_lines(front, last + ['\n'] + rest)
  }
}

proof fn far_right_is_silent(indent: Int, text: [u8]) {
  require indent > 10, not text.has('\n')
  claim say([at_column(indent, text)], [])
}

proof fn row_reads_back(row: Row) {
  require reads_true(row)
  claim say([row_line(row)], if row.kind == :dialogue { words(row.text) } else { [] })

  if row.has_number {
    prove row_line(row).skip(0, " ") == 0
    return
  }

  line = at_column(row.indent, row.text)
  indent = max(row.indent, 0)
  prove line[indent..] == row.text and line[indent] != ' '
  prove line.skip(0, " ") == indent
  wrapping.leading_spaces_add_no_words(line, indent)
}

proof fn rows_read_back(rows: [Row]) {
  require every row in rows { reads_true(row) }
  claim say(row_lines(rows), layout.spoken_in_rows(rows))
  decreases rows.size

  if rows.last() is some(last) {
    rows_read_back(rows[..rows.size - 1])
    row_reads_back(last)
  }
}

proof fn names_are_silent(names: [Text]) {
  require every name in names { not name.has('\n') }
  claim say(names.map(name => at_column(22, name)), [])
  decreases names.size

  if names.last() is some(last) {
    names_are_silent(names[..names.size - 1])
    far_right_is_silent(22, last)
  }
}

proof fn page_reads_back(page: Page) {
  require is_legible(page)
  claim say(script_on(page), layout.spoken_in_rows(page.rows))

  names_are_silent(page.repeated_name)
  rows_read_back(page.rows)
  if page.footer is some(footer) {
    far_right_is_silent(if footer == :more { 22 } else { 60 - footer.text.size }, footer.text)
  }
}

proof fn header_is_silent(number: Int) {
  require Int.min_value() <= number <= Int.max_value()
  claim say([(signed_decimal(number) + ['.']).pad_start(60, ' ')], [])
  claim say([[]], []) and say(["\u{c}".bytes], [])
}

proof fn sheets_say(all: [Page]) {
  require every page in all { is_legible(page) }
  claim say(sheet_lines(all), layout.spoken_in_rows(all.flat_map(page => page.rows)))
  decreases all.size

  if all.last() is some(last) {
    front = all[..all.size - 1]
    prove all.flat_map(page => page.rows) == front.flat_map(page => page.rows) + last.rows
    sheets_say(front)
    page_reads_back(last)
    header_is_silent(last.number)
  }
}

proof fn sheets_read_back(all: [Page]) {
  require every page in all { is_legible(page) }
  claim read_aloud(text_of(sheet_lines(all)))
    == layout.spoken_in_rows(all.flat_map(page => page.rows))

  sheets_say(all)
  text_has_its_lines(sheet_lines(all), [])
  blank_text_is_silent()
}
