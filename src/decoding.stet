// Turns a file from any editor into text that's safe to lay out and print.

pub data NotUtf8 { line_number: Int }

spec fn typed_lines(input: [u8]) -> [[u8]] {
  input.replace("\r\n", "\n").replace("\r", "\n").parts('\n')
}

spec fn cleaned(line: [u8]) -> [u8] { utf8_chars(line).flat_map(code => shown_as(code)) }

spec fn shown_as(code: Int) -> [u8] {
  if code is 0x09 | 0x0c { return " " }
  if code is 0x0b | 0x85 | 0x2028 | 0x2029 { return "\n" }
  if code == 0xfeff { return [] }
  if code < 0x20 or 0x7f <= code <= 0x9f { return "\u{fffd}" }
  if code <= 0x10ffff { utf8_of(code) } else { [] }
}

pub fn decode(input: [u8]) -> Text {
  claim succeeds == every line in typed_lines(input) { is_utf8(line) }

  // Every character is kept, in order, apart from control characters and byte order marks.
  claim if succeeds {
    result == typed_lines(input).flat_map(line => cleaned(line) + ['\n'])
  }

  var text = "", line_number = 0
  unified = input.replace("\r\n", "\n").replace("\r", "\n")
  for bytes in unified.split('\n') {
    invariant _rest.remaining() == typed_lines(input)[line_number..]

    line_number += 1
    line = bytes.utf8() else fail NotUtf8 { line_number }
    spec before = text
    for char in line.chars {
      invariant text + cleaned(_rest) == before + cleaned(line)

      if printable(char) is some(shown) { text.push_char(shown) }
    }

    text.push('\n')
  }

  text
}

fn printable(char: Char) -> Char? {
  claim shown_as(Int(char)) == if result is some(shown) { utf8_of(Int(shown)) } else { [] }

  match char {
    // Tabs and form feeds would move text out of its column, or onto another sheet.
    '\t' | '\u{c}' => ' '
    // Word processors write these for a line ending.
    '\u{b}' | '\u{85}' | '\u{2028}' | '\u{2029}' => '\n'
    '\u{feff}' => none
    '\u{0}'..='\u{1f}' | '\u{7f}'..='\u{9f}' => '\u{fffd}'
    else => char
  }
}
