// Tries a line both where it opens a paragraph and where it doesn't.
fn read_anywhere(line: Str) -> TypedLine {
  typed = read_line(line, opens_paragraph: true)
  expect read_line(line, opens_paragraph: false) == typed
  typed
}

fn shape(line: Str) -> Shape { read_anywhere(line).shape }

test "a heading opens with INT or EXT" {
  expect shape(each("INT. BARN - DAY", "EXT ROAD", "INT./EXT. CAR", "I/E Joe's van"))
    == :like_heading
  expect shape(each("INTERN", "EXTRA 2")) == :capitals
  expect shape("Ext. 204 rings.") == :plain
}

test "capitals may be in any alphabet, and be followed by extensions" {
  expect shape(each("ANN", "  ÉLODIE ", "ИВАН", "R2-D2", "ANN (V.O.) (cont'd)")) == :capitals
  expect shape(each("McCOY", "1984", "...", "BOB (40) sits.", "BOB (40) meets ANN (30)")) == :plain
}

test "one pair of parentheses has to hold the whole line" {
  expect shape(each("(softly)", "(LOUD)", "(to Bob (the elder))")) == :parenthesized
  expect shape(each("(beat) No. (beat)", "(softly", "well)")) == :plain
}

test "cuts and fades look like transitions" {
  expect shape(each("CUT TO:", "FADE IN:", "FADE OUT.")) == :like_transition
  expect shape("She points TO:") == :plain
}

test "a line with nothing to see is blank" {
  expect shape(each("", "  ", "\u{a0}", " \u{200b}")) == :blank
}

test "a break is three or more equals signs, and nothing else that shows" {
  expect shape(each("===", "  ====  ", "=".repeat(200), "=\u{200b}==")) == :page_break
  expect shape(each("=", "==", "==\u{200b}", "= = =", "=== ===", "===\u{a0}=", "===.", "＝＝＝"))
    == :plain
  expect shape("=== ACT TWO ===") == :capitals
}

test "a mark forces the kind, and is removed" {
  (mark, kind) = each(
    (".", Kind.heading),
    ("!", Kind.action),
    ("@", Kind.speaker),
    ("~", Kind.dialogue),
    ("^", Kind.direction),
    (">", Kind.transition),
  )
  text = each("INT. BARN", "ANN", "McCoy", "(softly)", "===")
  expect read_anywhere(mark + each("", " ") + text) == TypedLine { shape: :forced(kind), text }
}

test "punctuation isn't taken for a mark" {
  text = each("...and then", ". . . and then", ".45 caliber", "!!!", "!", "@")
  expect read_anywhere(text) == TypedLine { shape: :plain, text }
}

test "a mark and a space let the text begin with any mark" {
  kind = each(Kind.all)
  text = each("...and", "!important", "@ann", "~5 dollars", "^_^", ">:(")
  expect read_anywhere("{kind.mark} {text}") == TypedLine { shape: :forced(kind), text }
}

expect read_anywhere(". 1984") == TypedLine { shape: :forced(:heading), text: "1984" }
expect read_anywhere("~@ann is me") == TypedLine { shape: :forced(:dialogue), text: "@ann is me" }

table Unseen     | text: Str {
  zero_width     | "\u{200b}"
  right_to_left  | "\u{200f}"
  word_joiner    | "\u{2060}"
  filler         | "\u{3164}"
  space          | " "
  no_break_space | "\u{a0}"
  narrow_space   | "\u{202f}"
  wide_space     | "\u{3000}"
}

fn unseen(run: [Unseen]) -> Text { run.map(each => each.text).join("") }

test "a line's shape doesn't depend on what can't be seen around its words" (
  front: List<Unseen>,
  gap: List<Unseen>,
  back: List<Unseen>,
) {
  (line, expected) = each(
    ("", Shape.blank),
    ("===", Shape.page_break),
    ("= = =", Shape.plain),
    ("INT BARN", Shape.like_heading),
    ("EXT. ROAD", Shape.like_heading),
    ("INT", Shape.capitals),
    ("CUT TO:", Shape.like_transition),
    ("FADE TO BLACK.", Shape.like_transition),
    ("OLD ANN (V.O.) (cont'd)", Shape.capitals),
    ("(to Bob)", Shape.parenthesized),
    ("(beat) No. (beat)", Shape.plain),
    (". . . and then", Shape.plain),
    (".45 caliber", Shape.plain),
    ("!!!", Shape.plain),
    ("@", Shape.plain),
    ("@Dr McCoy", Shape.forced(:speaker)),
    (". 1984", Shape.forced(:heading)),
    (". ...LATER", Shape.forced(:heading)),
  )
  space = unseen(gap) + each(" ", "\u{a0}")
  expect shape(unseen(front) + line.replace(" ", space) + unseen(back)) == expected
}
