// Facts about what shows in the list, apart from its spacing.
part of speaker_list

proof fn padding_is_invisible(count: Int) {
  claim visible(" ".repeat(count)).size == 0 and visible(repeated_byte(' ', count)).size == 0
}

proof fn number_shows(number: Int, width: Int) {
  claim visible((signed_decimal(number) + ". ").pad_start(width, ' '))
    == visible(signed_decimal(number) + ['.'])

  padding_is_invisible(width - (signed_decimal(number) + ". ").char_count())
}

proof fn ink_shows(text: [u8]) { claim visible(wrapping.ink(text)) == visible(text) }

proof fn joined_rows_show(rows: [[u8]], gap: [u8]) {
  require visible(gap).size == 0
  claim visible(rows.join(gap)) == visible(rows.flat_map(row => wrapping.ink(row)))
  decreases rows.size

  if rows.last() is some(last) {
    joined_rows_show(rows[..rows.size - 1], gap)
    ink_shows(last)
  }
}
