fn kinds_of(text: Str) -> Text { parse(text).map(line => line.kind.name).join(" ") }

test "capitals are a speaker when dialogue follows directly" {
  expect kinds_of("ANN\nHello.") == "speaker dialogue"
  expect kinds_of("ANN\n(softly)\n(to Bob)\nHello.") == "speaker direction direction dialogue"
  expect kinds_of("INT. BARN\nANN\nHello.") == "heading speaker dialogue"
}

test "capitals are action when it doesn't" {
  expect kinds_of("BANG") == "action"
  expect kinds_of("BANG\n\nHello.") == "action action"
  expect kinds_of("BANG\n(far off)\n\nHello.") == "action action action"
  expect kinds_of("BANG\n!The door opens.") == "action action"
  expect kinds_of("The sign says\nKEEP OUT\nin red.") == "action action action"
}

test "an acronym doesn't make a speaker of action in an alphabet without capitals" {
  action = each("一名FBI探员走进房间。", "סוכן FBI נכנס לחדר.")
  expect kinds_of("{action}\n{action}") == "action action"
}

test "a name may have the letters that writers keep among capitals" {
  name = each("POLICIAL Nº 1", "Mª JOSÉ", "FRAU WEIß", "KAʻIULANI")
  expect kinds_of("{name}\nHello.") == "speaker dialogue"
}

test "a speech lasts until a blank line, a heading, a transition or a mark" {
  expect kinds_of("ANN\nNO!\nINT. means inside.\nCUT TO:") == "speaker dialogue heading transition"
  expect kinds_of("ANN\nNo.\nCUT TO:\nShe goes.") == "speaker dialogue transition action"
  expect kinds_of("ANN\nNo.\n\nShe goes.") == "speaker dialogue action"
  expect kinds_of("ANN\nNo.\n@Bob\nYes.") == "speaker dialogue speaker dialogue"
}

test "headings and transitions are never taken for speakers" {
  expect kinds_of("FADE IN:\nEXT. ROAD\nRain.") == "transition heading action"
}

test "a mark overrides the context" {
  expect kinds_of("@ANN\n\nRain.") == "speaker action"
  expect kinds_of("!BANG\nThe door opens.") == "action action"
  expect kinds_of(".LATER\nRain.") == "heading action"
  expect kinds_of("ANN\n^softly\n~(Hello.)") == "speaker direction dialogue"
}

test "forced dialogue carries a speech over a blank line, but not over action" {
  expect parse("ANN\nOne.\n\n~Two.")[2] == Line {
    kind: :dialogue,
    text: "Two.",
    is_spaced: true,
    starts_page: false,
    speaker: "ANN",
    scene: 0,
  }

  expect parse("ANN\nOne.\n\nRain.\n\n~Two.")[3].speaker is none
}

test "blank lines go between paragraphs, and not inside them" {
  lines = parse("INT. BARN\nRain.\nWind.\n\n\n\nHail.\n\nANN\n(softly)\nHello.")
  expect lines.filter(line => line.is_spaced).map(line => line.text)
    == ["INT. BARN", "Rain.", "Hail.", "ANN"]
}

test "a spaced ellipsis is spoken, whatever spaces it has" {
  ellipsis = each(".\u{a0}.\u{a0}.", ".  .  .")
  expect kinds_of("ANN\n{ellipsis} and he left.\nFor good.") == "speaker dialogue dialogue"
}

test "pasted text is read as it looks" {
  (text, kinds) = each(
    ("\u{200b}INT. BARN\nRain.", "heading action"),
    ("EXT\u{a0}ROAD\nRain.", "heading action"),
    ("CUT\u{a0}TO:\nINT. BARN", "transition heading"),
    ("\u{200f}@דני\nשלום", "speaker dialogue"),
    ("ANN (cont'd)\u{200b}\n(softly)\u{200b}\nHello.", "speaker direction dialogue"),
  )
  expect kinds_of(text) == kinds
}

// Lines to type in any order. `heading` is the heading that one gives if it opens a paragraph, or
// else is empty.
table SampleLine | text: Str                | heading: Str {
  blank          | ""                       | ""
  looks_blank    | " \u{200b}"              | ""
  page_break     | "==="                    | ""
  name           | "ANN"                    | ""
  prose          | "Rain."                  | ""
  direction      | "(softly)"               | ""
  transition     | "CUT TO:"                | ""
  address        | ".9 ELM ROW"             | "9 ELM ROW"
  year           | ".2001"                  | "2001"
  pasted         | " \u{200f}.3 DAYS ON "   | "3 DAYS ON"
  ordinal        | ".1º ANDAR"              | "1º ANDAR"
  no_capitals    | ".1984年"                | "1984年"
  sentence       | ".303 rounds lie about." | ""
  cyrillic       | ".45 калибр"             | ""
  extended       | ".50 CAL (off)"          | ""
}

test "a dot before a digit is a mark just where it opens a paragraph without small letters" (
  typed: List<SampleLine>,
) {
  var expected = List<(Bool, Str)>(), opens_paragraph = true
  for line in typed {
    is_blank = line is :blank | :looks_blank | :page_break
    is_heading = opens_paragraph and not line.heading.is_empty()
    if not is_blank {
      expected.push((is_heading, if is_heading { line.heading } else { line.text.trim() }))
    }

    opens_paragraph = is_blank
  }

  text = typed.map(line => line.text).join("\n")
  expect parse(text).map(line => (line.kind == :heading, line.text)) == expected
}

test "a transition that begins with a number is one in a speech too" {
  expect kinds_of("Rain.\n.45 CUT TO:") == "action transition"
  expect kinds_of("ANN\nNo.\n.45 CUT TO:") == "speaker dialogue transition"
}

test "each limit in README.md has its way round" {
  (text, as_typed, marked, as_marked) = each(
    ("ANN\n(nods)", "action action", "@ANN\n(nods)", "speaker direction"),
    ("int. barn", "action", ".int. barn", "heading"),
    ("12 INT. BARN\nRain.", "speaker dialogue", ". 12 INT. BARN\nRain.", "heading action"),
    ("Rain.\n.1984", "action action", "Rain.\n. 1984", "action heading"),
    (".38 SPECIAL", "heading", "! .38 SPECIAL", "action"),
    ("ANN\nGIVE IT TO:", "action transition", "ANN\n~GIVE IT TO:", "speaker dialogue"),
    ("ANN\n.NET is down", "action heading", "ANN\n~.NET is down", "speaker dialogue"),
    ("ANN\n!?", "action action", "ANN\n~!?", "speaker dialogue"),
    (
      "@ANN\n(to\nBob)",
      "speaker dialogue dialogue",
      "@ANN\n^(to\n^Bob)",
      "speaker direction direction",
    ),
    ("@ANN\n(up) (loud)", "speaker dialogue", "@ANN\n^(up) (loud)", "speaker direction"),
    ("@ANN\n（笑）", "speaker dialogue", "@ANN\n^（笑）", "speaker direction"),
  )
  expect kinds_of(text) == as_typed and kinds_of(marked) == as_marked
}

test "the first line after any number of breaks starts a page" {
  lines = parse("a\n===\nb\nc\n\n===\n\n====\n\nd\n\ne\n===")
  expect lines.map(line => (line.text, line.starts_page))
    == [("a", false), ("b", true), ("c", false), ("d", true), ("e", false)]
}

test "a break is a blank line to the lines around it" (typed: List<SampleLine>) {
  with_breaks = typed.map(line => line.text).join("\n")
  with_blanks = with_breaks.replace("===", "")
  expect parse(with_breaks).map(line => Line { ..line, starts_page: false }) == parse(with_blanks)
}
