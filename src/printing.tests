// Checks the rules that hold of the pages and the list together, on generated screenplays.
import unicode
import ./decoding
import ./drafts { Draft, Paragraph }
import ./printouts { PageHeight, indent_of, list_entries, read_places, read_sheets }

// Makes sides as a person would, with scissors, from the whole script as it's printed.
fn cut_out_pages(printed: Str, kept: [Int]) -> Text {
  var cut = List<Text>()
  for whole in read_places(printed).chunks_by(line => line.page) {
    var lines = whole.filter(line => kept.has(line.scene)).map(line => line.text)
    if lines.is_empty() { continue }
    if lines[0].is_empty() { _ = lines.remove(0) }
    if not kept.has(whole[whole.size - 1].scene) and indent_of(lines[lines.size - 1]) == 22 {
      lines.push("(END OF SCENE)".pad_start(60))
    }

    expect lines.size <= whole.size
    cut.push("\n" + "{whole[0].page}.".pad_start(60) + "\n\n" + lines.join("\n") + "\n")
  }

  cut.join("\u{c}")
}

test "sides are the whole script with the other scenes cut out" (
  scenes_typed: List<(Bool, Paragraph)>,
  picks: (u8, u8),
  height: PageHeight,
  is_numbered: Bool,
) {
  var paragraphs = List<Paragraph>()
  for (starts_scene, paragraph) in scenes_typed {
    if starts_scene { paragraphs.push(:forced_heading) }
    paragraphs.push(paragraph)
  }

  // The names are picked from those who speak, so that most runs have something to print.
  draft = Draft(paragraphs)
  cast = draft.scenes.flat_map(scene => scene.speakers)
  if cast.is_empty() { return }
  names = [picks.0, picks.1].map(pick => cast[pick % cast.size].lower_ascii())
  var kept = List<Int>()
  for number, scene in draft.scenes {
    if scene.speakers.any(name => names.has(name.lower_ascii())) { kept.push(number) }
  }

  cut_pages = cut_out_pages(screenplay(draft.text, height, :pages, is_numbered), kept)
  entries = list_entries(screenplay(draft.text, height, :speakers, is_numbered))
  cut_list = "WHO SPEAKS IN EACH SCENE\n"
    + entries.filter(entry => kept.has(entry.0)).map(entry => "\n{entry.1}\n").join("")
  expect screenplay(draft.text, height, :pages, is_numbered, names) == cut_pages
  expect screenplay(draft.text, height, :speakers, is_numbered, names) == cut_list
  expect screenplay(draft.text, height, none, is_numbered, names)
    == cut_pages + "\u{c}\n" + cut_list
}

table Scrap  | text: Str {
  newline    | "\n"
  blank_line | "\n\n"
  heading    | "\n.A"
  speaker    | "\n@"
  direction  | "\n^"
  dialogue   | "\n~"
  transition | "\n>"
  page_break | "\n===\n"
  open       | "("
  close      | ")"
  space      | " "
  capitals   | "AAAAAAAAAAAAAAAAAAAAAAAAAAAAAAAAAAAAAAAAAAAAAAAAAAAAAAAAAAAAAAAAAAAAAA"
  wide       | "你好世界你好世界👩‍👩‍👧"
  accent     | "\u{301}"
  joiner     | "\u{200d}"
  emoji      | "❤\u{fe0f}"
  word       | " word"
}

test "any jumble stays within the page" (scraps: List<Scrap>, tail: Text, height: PageHeight) {
  is_numbered = each(false, true)
  text = decoding.decode(scraps.map(scrap => scrap.text).join("") + tail)
  everything = screenplay(text, height, none, is_numbered)
  expect everything.lines().all(line => unicode.display_width(line) <= 60)

  printed = screenplay(text, height, :pages, is_numbered)
  for lines in read_sheets(printed) { expect lines.size <= height }
}

type ShortWordSize = Int where 1 <= it <= 10

table Joint      | text: Str {
  hyphen         | "-"
  en_dash        | "–"
  em_dash        | "—"
  no_break_space | "\u{a0}"
  em_space       | "\u{2003}"
}

test "an ordinary word is never cut, whatever joins it to the next and wherever it's printed" (
  joined: List<(ShortWordSize, Joint)>,
  is_numbered: Bool,
) {
  // Each word runs from a Q to a Z, and the program prints neither letter by itself.
  run = joined.first_items(30).map(((size, joint)) => "Q{"A".repeat(size)}Z{joint.text}").join("")
  text = ".{run}QZ\n!{run}QZ\n@{run}QZ\n^{run}QZ\n~{run}QZ\n===\n~Yes.\n>{run}QZ"
  for line in screenplay(text, 55, none, is_numbered).lines() {
    expect line.count("Q") == line.count("Z") and unicode.display_width(line) <= 60
  }
}
