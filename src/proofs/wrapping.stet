// Facts about how a text divides into words.
part of wrapping

proof fn spaces_have_no_words(text: [u8]) {
  require every byte in text { byte == ' ' }
  claim words(text).size == 0
  decreases text.size

  if text.size > 0 { spaces_have_no_words(text[1..]) }
}

proof fn one_word(text: [u8]) {
  require not text.has(' ')
  claim words(text) == if text.size == 0 { [] } else { [text] }
}

proof fn words_around_space(left: [u8], right: [u8]) {
  claim words(left + [' '] + right) == words(left) + words(right)
}

proof fn words_split(text: [u8], at: Int) {
  require 0 <= at <= text.size, at == 0 or at == text.size or text[at] == ' ' or text[at - 1] == ' '
  claim words(text) == words(text[..at]) + words(text[at..])

  one_word([])
  if 0 < at < text.size and text[at] == ' ' {
    words_around_space(text[..at], text[at + 1..])
  } else if 0 < at < text.size {
    words_around_space(text[..at - 1], text[at..])
    words_around_space(text[..at - 1], [])
  }
}

pub proof fn leading_spaces_add_no_words(text: [u8], count: Int) {
  require 0 <= count <= text.size, every at in 0..count { text[at] == ' ' }
  claim words(text[count..]) == words(text)

  words_split(text, count)
  spaces_have_no_words(text[..count])
}

proof fn next_word(text: [u8], from: Int, gap: Int, start: Int, end: Int) {
  require 0 <= from <= gap < start < end <= text.size
  require every at in gap..start { text[at] == ' ' }
  require not text[start..end].has(' ')
  claim words(text[from..end]) == words(text[from..gap]) + [text[start..end]]

  words_split(text[from..end], gap - from)
  leading_spaces_add_no_words(text[gap..end], start - gap)
}

proof fn pieces_are_words(pieces: [[u8]]) {
  require not pieces.flat_map(piece => piece).has(' '), every piece in pieces { piece.size > 0 }
  claim pieces.flat_map(piece => words(piece)) == pieces
  decreases pieces.size

  if pieces.last() is some(last) {
    pieces_are_words(pieces[..pieces.size - 1])
    one_word(last)
  }
}

proof fn narrow_words_stay_whole(all: [[u8]], width: Int) {
  require every word in all { fits(word, width) }
  claim all.flat_map(word => pieces_of(word, width)) == all
  decreases all.size

  if all.last() is some(last) { narrow_words_stay_whole(all[..all.size - 1], width) }
}

// One round of `wrap`: the first word of `text` is in `pieces`, and the last row stops at `end`.
proof fn rows_have_the_words(text: [u8], word_end: Int, end: Int, pieces: [[u8]], width: Int) {
  require 0 < word_end <= end <= text.size, not text[..word_end].has(' ')
  require word_end == text.size or text[word_end] == ' ', end == text.size or text[end] == ' '
  require pieces == pieces_of(text[..word_end], width), every piece in pieces { piece.size > 0 }
  require every word in words(text[word_end..end]) { fits(word, width) }
  claim pieces.size > 0
    and pieces[pieces.size - 1].size <= word_end
    and words_in_column(text, width)
      == pieces[..pieces.size - 1].flat_map(piece => words(piece))
        + words(text[word_end - pieces[pieces.size - 1].size..end])
        + words_in_column(text[end..], width)

  word = text[..word_end]
  front = pieces[..pieces.size - 1]
  last = pieces[pieces.size - 1]
  prove front.flat_map(piece => piece) + last == word
  start = word_end - last.size
  prove text[start..word_end] == last
  pieces_are_words(front)
  one_word(last)
  one_word(word)
  words_split(text[start..end], last.size)
  words_split(text, end)
  prove words(text) == [word] + words(text[word_end..end]) + words(text[end..])
  narrow_words_stay_whole(words(text[word_end..end]), width)
}

proof fn ink_is_in_words(text: [u8]) {
  claim words(text).flat_map(word => word) == ink(text)
  decreases text.size

  end = text.find_or_end(' ')
  prove ink(text[..end]) == text[..end]
  if end < text.size { ink_is_in_words(text[end + 1..]) }
}

proof fn ink_is_in_rows(rows: [[u8]]) {
  claim rows.flat_map(row => words(row)).flat_map(word => word) == rows.flat_map(row => ink(row))
  decreases rows.size

  if rows.last() is some(last) {
    ink_is_in_rows(rows[..rows.size - 1])
    ink_is_in_words(last)
  }
}

proof fn ink_is_in_pieces(all: [[u8]], width: Int) {
  claim all.flat_map(word => pieces_of(word, width)).flat_map(word => word)
    == all.flat_map(word => word)
  decreases all.size

  if all.size > 0 { ink_is_in_pieces(all[..all.size - 1], width) }
}

proof fn same_words_have_same_ink(rows: [[u8]], text: [u8], width: Int) {
  require rows.flat_map(row => words(row)) == words_in_column(text, width)
  claim rows.flat_map(row => ink(row)) == ink(text)

  ink_is_in_rows(rows)
  ink_is_in_pieces(words(text), width)
  ink_is_in_words(text)
}

proof fn pieces_lack(pieces: [[u8]], byte: u8) {
  claim pieces.flat_map(piece => piece).has(byte) or every piece in pieces { not piece.has(byte) }
  decreases pieces.size

  if pieces.size > 0 { pieces_lack(pieces[..pieces.size - 1], byte) }
}

proof fn no_more_rows_than_words(rows: [[u8]]) {
  require every row in rows { row.size > 0 and row[0] != ' ' }
  claim rows.size <= rows.flat_map(row => words(row)).size
  decreases rows.size

  if rows.last() is some(last) {
    no_more_rows_than_words(rows[..rows.size - 1])
    ink_is_in_words(last)
  }
}
