// Turns a file from any editor into text that's safe to lay out and print.

pub data NotUtf8 { line_number: Int }

pub fn decode(input: [u8]) -> Text {
  var text = "", line_number = 0
  unified = input.replace("\r\n", "\n").replace("\r", "\n")
  for bytes in unified.split('\n') {
    line_number += 1
    line = bytes.utf8() else fail NotUtf8 { line_number }
    for char in line.chars {
      if printable(char) is some(shown) { text.push_char(shown) }
    }

    text.push('\n')
  }

  text
}

fn printable(char: Char) -> Char? {
  match char {
    // Tabs and form feeds would move text out of its column, or onto another sheet.
    '\t' | '\u{c}' => ' '
    // Word processors write these for a line break.
    '\u{b}' | '\u{85}' | '\u{2028}' | '\u{2029}' => '\n'
    '\u{feff}' => none
    '\u{0}'..='\u{1f}' | '\u{7f}'..='\u{9f}' => '\u{fffd}'
    else => char
  }
}
