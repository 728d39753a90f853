import ./drafts { Draft, Paragraph }
import ./script

// Shows a page as its lines with a bar between them, leaving out the blank ones.
pub fn on_one_line(page: Page) -> Text {
  var lines = page.repeated_name + page.rows.map(row => "{row.text}")
  if page.footer is some(footer) { lines.push(footer.text) }
  lines.join("|")
}

pub fn pages_of(text: Str, height: Height) -> List<Page> {
  paginate(layout.lay_out(script.parse(text)), height)
}

fn paged(text: Str, height: Height = 6) -> List<Text> {
  pages_of(text, height).map(page => on_one_line(page))
}

expect paged("").is_empty()

test "a speech that just fits isn't continued" {
  expect paged("ANN\n1\n2\n3\n4\n5\n\na") == ["ANN|1|2|3|4|5", "a"]
}

test "a long speech repeats the name on every page" {
  expect paged("ANN (V.O.)\n1\n2\n3\n4\n5\n6\n7\n8\n9\n10") == [
    "ANN (V.O.)|1|2|3|4|(MORE)",
    "ANN (V.O.) (CONT'D)|5|6|7|8|(MORE)",
    "ANN (V.O.) (CONT'D)|9|10",
  ]
}

test "a name doesn't get (CONT'D) twice" {
  name = each("ANN (CONT'D)", "ANN (cont’d)")
  expect paged("{name}\n1\n2\n3\n4\n5\n6")[1] == "{name}|5|6"
}

test "a heading or a name moves to the next page with what follows it" {
  expect paged("a\nb\nc\nd\n\nINT. BARN\n\ne") == ["a|b|c|d", "INT. BARN|e"]
  expect paged("a\nb\nc\nd\n\nANN\n1") == ["a|b|c|d", "ANN|1"]
  expect paged("a\nb\n\nINT. BARN\n\nANN\n1") == ["a|b", "INT. BARN|ANN|1"]
}

test "a direction stays with the dialogue below it" {
  expect paged("ANN\n1\n2\n3\n(beat)\n4\n5") == ["ANN|1|2|3|(MORE)", "ANN (CONT'D)|(beat)|4|5"]
}

test "a direction stays with dialogue that goes on after a blank line" {
  expect paged("ANN\n1\n2\n3\n(beat)\n\n~4\n5") == ["ANN|1|2|(MORE)", "ANN (CONT'D)|3|(beat)|4|5"]
}

test "a paragraph doesn't leave one row on either page" {
  expect paged("a\nb\n\nANN\n1\n2\n3") == ["a|b", "ANN|1|2|3"]
  expect paged("a\nb\nc\nd\n\ne\nf\ng") == ["a|b|c|d", "e|f|g"]
  expect paged("a\nb\nc\nd\ne\nf\ng") == ["a|b|c|d|e", "f|g"]
}

test "a transition doesn't start a page" {
  expect paged("a\nb\nc\n\nd\n\nCUT TO:") == ["a|b|c", "d|CUT TO:"]
}

test "a footer closes a page that would have to end on a heading or a name" {
  expect paged("a\n\nINT. BARN") == ["a|INT. BARN|(END OF SCRIPT)"]
  expect paged("a\nb\nc\nd\n\n@ANN") == ["a|b|c|d", "ANN|(END OF SCRIPT)"]
  expect paged(".A\n.B\n.C\n.D\ne") == ["A|B|C|(CONTINUED)", "D|e"]
  expect paged(".A\n.B\nANN\n1\n2") == ["A|B|(CONTINUED)", "ANN|1|2"]
}

test "a repeated name wraps, and is cut short only if it takes over half the page" {
  expect repeated_name("DETECTIVE SERGEANT MORRISON (V.O.)", 6)
    == ["DETECTIVE SERGEANT MORRISON (V.O.)", "(CONT'D)"]
  expect repeated_name("A".repeat(200), 6) == ["A".repeat(26) + "... (CONT'D)"]
}

test "a name that's cut short keeps its letters whole" {
  expect repeated_name("e\u{301}".repeat(200), 6) == ["e\u{301}".repeat(26) + "... (CONT'D)"]
  expect repeated_name("a" + "你".repeat(200), 6) == ["a" + "你".repeat(12) + "... (CONT'D)"]
}

test "a page that ends one speech and begins another is followed by the second name" {
  expect paged("ANN\n1\n2\n3\n4\n5\n6\n7\n8\n9\n10\n@BOB\n1\n2\n3\n4\n5\n6", 10)
    == ["ANN|1|2|3|4|5|6|7|8|(MORE)", "ANN (CONT'D)|9|10|BOB|1|2|3|4|(MORE)", "BOB (CONT'D)|5|6"]
}

test "a scene's span runs from the first page that holds any of it to the last" {
  text = "a\n.A\n{"b\n".repeat(10)}.B\nc\n.C\nd"
  spans = scene_spans(pages_of(text, 6))
  expect spans.map((scene, span) => (scene, span.first, span.last))
    == [(0, 1, 1), (1, 1, 3), (2, 3, 3), (3, 4, 4)]
}

test "a break ends the page once, wherever it falls" {
  expect paged("a\n===\nb") == ["a", "b"]
  expect paged("a\nb\nc\nd\ne\nf\n===\ng") == ["a|b|c|d|e|f", "g"]
  expect paged("a\nb\nc\nd\ne\nf\ng\n===\nh") == ["a|b|c|d|e", "f|g", "h"]
  expect paged("a\n===\n{"x".repeat(61)}") == ["a", "{"x".repeat(60)}|x"]
}

test "a break ends the page even where it would otherwise end early" {
  expect paged("a\n\nb\n===\nCUT TO:") == ["a|b", "CUT TO:"]
  expect paged("ANN\n1\n2\n(beat)\n===\n~3") == ["ANN|1|2|(beat)|(MORE)", "ANN (CONT'D)|3"]
}

test "a break below a heading or a name leaves a footer there" {
  expect paged("a\n\nINT. BARN\n===\nb") == ["a|INT. BARN|(CONTINUED)", "b"]
  expect paged("a\n\n@ANN\n===\nb") == ["a|ANN|(CONTINUED)", "b"]
  expect paged("a\n\n@ANN\n===\n~1") == ["a|ANN|(MORE)", "ANN (CONT'D)|1"]
  expect paged("a\n\nINT. BARN\n===") == ["a|INT. BARN|(END OF SCRIPT)"]
}

test "a speech that goes on after a break is continued" {
  expect paged("ANN\n1\n===\n~2\n===\n^beat")
    == ["ANN|1|(MORE)", "ANN (CONT'D)|2|(MORE)", "ANN (CONT'D)|beat"]
  expect paged("ANN\n1\n===\na") == ["ANN|1", "a"]
}

test "what's above a break runs over if there's no room for its footer" {
  expect paged("a\nb\nc\nd\n\nINT. BARN\n===\ne") == ["a|b|c|d", "INT. BARN|(CONTINUED)", "e"]
  expect paged("ANN\n1\n2\n3\n4\n5\n===\n~6")
    == ["ANN|1|2|3|(MORE)", "ANN (CONT'D)|4|5|(MORE)", "ANN (CONT'D)|6"]
}

type ShortHeight = Int where 6 <= it <= 20

test "a break where a page would have ended anyway adds no page" (
  paragraphs: List<Paragraph>,
  height: ShortHeight,
) {
  draft = Draft(paragraphs)
  rows = layout.lay_out(script.parse(draft.text))
  usual = paginate(rows, height)
  var top = 0
  for page in usual {
    var with_break = copy rows
    with_break[top].starts_page = true
    expect paginate(with_break, height).size <= usual.size
    top += page.rows.size
  }
}

test "a name that's cut short says CONT'D once" {
  long = "A".repeat(200)
  expect repeated_name("ANN (CONT'D) ({long})", 6) == ["ANN (CONT'D) ({long[..12]}..."]
  expect repeated_name("{long} (CONT'D)", 6) == ["{long[..26]}... (CONT'D)"]
}

table NamePart  | text: Str                           | is_contd: Bool {
  space         | " "                                 | false
  open          | " ("                                | false
  close         | ")"                                 | false
  voice_over    | ", V.O."                            | false
  long          | " OF THE HOUSE ACROSS THE OLD ROAD" | false
  no_apostrophe | "CONTD"                             | false
  backtick      | "CONT`D"                            | false
  straight      | "CONT'D"                            | true
  opening       | "cont‘d"                            | true
  closing       | "Cont’d"                            | true
  low           | "CONT‚d"                            | true
  reversed      | "cONT‛D"                            | true
  modifier      | "CONT\u{2bc}D"                      | true
}

type NameParts = List<NamePart> where it.size <= 8

test "a repeated name says CONT'D, and only gets one if it shows none" (
  parts: NameParts,
  height: ShortHeight,
) {
  name = "ANN " + parts.map(part => part.text).join("")
  shown = repeated_name(name, height).join("").replace(" ", "")

  // What's added comes after the whole name, or after the last dot if it's cut short.
  typed = name.replace(" ", "")
  own = if shown.starts_with(typed) { typed } else { shown.cut_last('.').0 + "." }
  has_own = NamePart.all.any(part => part.is_contd and own.contains(part.text))
  expect shown == own + if has_own { "" } else { "(CONT'D)" }
}
