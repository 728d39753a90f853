fn shown(text: Str) -> List<Text> {
  lay_out(script.parse(text)).map(row => " ".repeat(row.indent) + row.text)
}

test "each kind has its own column" {
  expect shown("""
    FADE IN:

    INT. BARN - DAY

    Rain drums on the roof, and runs in under the door to where Ann is sitting.

    ANN
    (without looking up from her book)
    You said that you'd fix that before the autumn.

    CUT TO:
    """)
    == [
      "FADE IN:",
      "INT. BARN - DAY",
      "Rain drums on the roof, and runs in under the door to where",
      "Ann is sitting.",
      "                      ANN",
      "                (without looking up from",
      "                 her book)",
      "          You said that you'd fix that before",
      "          the autumn.",
      "                                                     CUT TO:",
    ]
}

test "only the first row of a line has a blank line above it" {
  text = "word ".repeat(30)
  expect lay_out(script.parse(text)).map(row => row.is_spaced) == [true, false, false]
}

test "no row runs off the side" (kind: Kind, word: Text, count: u8, scene: Size) {
  text = word.repeat(count)
  for row in rows_of(
    Line { kind, text, is_spaced: true, starts_page: false, speaker: none, scene },
    each(false, true),
  ) {
    expect 0 <= row.indent <= page_width - unicode.display_width(row.text)
  }
}

test "only FADE IN goes on the left, and all of it does" {
  expect shown(">FADE INTO BLACK") == ["FADE INTO BLACK".pad_start(60)]
  expect shown(">FADE IN ON A LONG SHOT OF THE HARBOR AS THE BOATS COME HOME AT DUSK")
    == ["FADE IN ON A LONG SHOT OF THE HARBOR AS THE BOATS COME HOME", "AT DUSK"]
}

table Opening  | text: Str               | is_on_left: Bool {
  fade_in      | "FADE IN"               | true
  with_colon   | "FADE IN:"              | true
  pasted       | "\u{200b}FADE\u{a0}IN." | true
  fade_into    | "FADE INTO"             | false
  fade_indoors | "FADE INDOORS:"         | false
  fade_out     | "FADE OUT"              | false
  slowly       | "SLOWLY"                | false
}

test "all of a transition is on the side that its first words give it" (
  first: Opening,
  rest: List<Opening>,
) {
  text = ">{first.text}" + rest.map(more => " {more.text}").join("")
  for row in lay_out(script.parse(text)) {
    expect row.indent == if first.is_on_left { 0 } else { 60 - unicode.display_width(row.text) }
  }
}

test "a row is in the scene of the nearest heading above it" {
  text = "a\n\n.{"A ".repeat(40)}\nANN\n1\nCUT TO:\n.B\n.B\nb"
  expect lay_out(script.parse(text)).map(row => row.scene) == [0, 1, 1, 1, 1, 1, 2, 3, 3]
}
