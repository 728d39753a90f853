test "any editor's line endings will do" {
  ending = each("\n", "\r\n", "\r", "\u{b}", "\u{2028}")
  expect decode("\u{feff}ANN{ending}Hello.") == "ANN\nHello.\n"
}

test "control characters never reach the page" {
  expect decode("a\tb\u{c}c\u{1b}[2J") == "a b c\u{fffd}[2J\n"
}

test "bytes that aren't UTF-8 are reported by line" {
  expect decode(['a', '\r', '\n', 0xe9]) fails NotUtf8 { line_number: 2 }
}
