// Writes generated screenplays, and checks the rules by reading the printed text as a person would.
import unicode
import ./decoding
import ./drafts { Column, Draft, Paragraph, Word }
import ./printouts { PageHeight, indent_of, list_entries, opens_scene, read_places }

fn column_of(line: Str) -> Column {
  match indent_of(line) {
    0 => :left
    10 => :dialogue
    16 | 17 => :direction
    22 => :name
    _ if line.size == 60 => :right
    else => panic("a line is in no column")
  }
}

// The reader only knows who's speaking from a name on this page.
fn read_words(lines: [Str]) -> List<Word> {
  var words = List<Word>(), name = List<Str>()
  for at, line in lines {
    if line.is_empty() { continue }
    column = column_of(line)
    starts_name = column == :name and at > 0 and lines[at - 1].is_empty()
    if starts_name or column is :left | :right { name.clear() }
    if column == :name { name.push(line.trim()) }
    speaker = if column == :name { "" } else { name.join(" ") }
    for text in line.words() { words.push(Word { column, speaker, text }) }
  }

  words
}

// Checks that each heading has its number and is lined up, and then moves it back to the margin.
fn without_numbers(printed: Str, draft: Draft) -> Text {
  var plain = "", scene = 0
  for line in printed.lines() {
    expect line.size <= 60 and not opens_scene(line)
    if line.strip_prefix("{scene + 1}. ") is some(heading) {
      scene += 1
      expect draft.scenes[scene].heading.starts_with(heading)
      plain += "{heading}\n"
    } else if indent_of(line) == "{scene}. ".size {
      expect draft.scenes[scene].heading.contains(line.trim_start())
      plain += "{line.trim_start()}\n"
    } else {
      plain += "{line}\n"
    }
  }

  expect scene == draft.scenes.size - 1
  plain
}

fn check_pages(printed: Str, draft: Draft, height: PageHeight) {
  var seen = List<Word>(), said_more = false
  for index, page in printed.split('\u{c}').list() {
    page_lines = page.lines()
    expect page_lines[..3].map(line => "{line.trim()}") == ["", "{index + 1}.", ""]

    lines = page_lines[3..]
    expect 1 <= lines.size <= height and lines.all(line => line.size <= 60)

    last = lines[lines.size - 1]
    has_footer = last.trim() is "(MORE)" | "(CONTINUED)" | "(END OF SCRIPT)"
    expect not last.is_blank() and (has_footer or column_of(last) != :name)
    expect not draft.scenes.any(scene => scene.heading.ends_with(last))

    // This is empty unless the page before stopped inside someone's speech.
    speaker = draft.words[seen.size].speaker
    expect said_more == not speaker.is_empty()
    repeated = speaker
      + if said_more and not speaker.ends_with("(cont'd)") { " (CONT'D)" } else { "" }
    repeated_size = repeated.words().count()

    words = read_words(lines[..lines.size - Int(has_footer)])
    expect words[repeated_size].speaker == repeated
    for at, word in words[repeated_size..] {
      expect at == 0 or not draft.breaks.has(seen.size)
      seen.push(if word.speaker == repeated { Word { ..word, speaker } } else { word })
    }

    said_more = last.trim() == "(MORE)"
  }

  expect seen == draft.words and not said_more
}

test "the printed pages keep every rule" (paragraphs: List<Paragraph>, height: PageHeight) {
  draft = Draft(paragraphs)
  if draft.words.is_empty() { return }
  check_pages(screenplay(draft.text, height, :pages), draft, height)
}

test "numbered pages keep every rule" (paragraphs: List<Paragraph>, height: PageHeight) {
  draft = Draft(paragraphs)
  if draft.words.is_empty() { return }
  printed = screenplay(draft.text, height, :pages, is_numbered: true)
  check_pages(without_numbers(printed, draft), draft, height)
}

// Returns what's below each page's number.
fn page_bodies(text: Str, height: PageHeight) -> List<Text> {
  printed = screenplay(text, height, :pages)
  if printed.is_empty() { return [] }
  printed.split('\u{c}').map(page => page.lines()[3..].join("\n"))
}

test "what's on each side of a break is paged as if it were a script of its own" (
  first: List<Paragraph>,
  second: List<Paragraph>,
  height: PageHeight,
) {
  // The second act opens with a heading, so that no speech goes on into it.
  (above, below) = (Draft(first).text, ".ACT TWO\n" + Draft(second).text)
  (stops, goes_on) = ("(END OF SCRIPT)".pad_start(60), "(CONTINUED)".pad_start(60))
  expect page_bodies("{above}===\n{below}", height)
    == page_bodies(above, height).map(page => page.replace(stops, goes_on))
      + page_bodies(below, height)
}

// Makes sides as a person would, with scissors, from the whole script as it's printed.
fn cut_out_pages(printed: Str, kept: [Int]) -> Text {
  var cut = List<Text>()
  for whole in read_places(printed).chunks_by(line => line.page) {
    var lines = whole.filter(line => kept.has(line.scene)).map(line => line.text)
    if lines.is_empty() { continue }
    if lines[0].is_empty() { _ = lines.remove(0) }
    if not kept.has(whole[whole.size - 1].scene) and indent_of(lines[lines.size - 1]) == 22 {
      lines.push("(END OF SCENE)".pad_start(60))
    }

    expect lines.size <= whole.size
    cut.push("\n" + "{whole[0].page}.".pad_start(60) + "\n\n" + lines.join("\n") + "\n")
  }

  cut.join("\u{c}")
}

test "sides are the whole script with the other scenes cut out" (
  scenes_typed: List<(Bool, Paragraph)>,
  picks: (u8, u8),
  height: PageHeight,
  is_numbered: Bool,
) {
  var paragraphs = List<Paragraph>()
  for (starts_scene, paragraph) in scenes_typed {
    if starts_scene { paragraphs.push(:forced_heading) }
    paragraphs.push(paragraph)
  }

  // The names are picked from those who speak, so that most runs have something to print.
  draft = Draft(paragraphs)
  cast = draft.scenes.flat_map(scene => scene.speakers)
  if cast.is_empty() { return }
  names = [picks.0, picks.1].map(pick => cast[pick % cast.size].lower_ascii())
  var kept = List<Int>()
  for number, scene in draft.scenes {
    if scene.speakers.any(name => names.has(name.lower_ascii())) { kept.push(number) }
  }

  cut_pages = cut_out_pages(screenplay(draft.text, height, :pages, is_numbered), kept)
  entries = list_entries(screenplay(draft.text, height, :speakers, is_numbered))
  cut_list = "WHO SPEAKS IN EACH SCENE\n"
    + entries.filter(entry => kept.has(entry.0)).map(entry => "\n{entry.1}\n").join("")
  expect screenplay(draft.text, height, :pages, is_numbered, names) == cut_pages
  expect screenplay(draft.text, height, :speakers, is_numbered, names) == cut_list
  expect screenplay(draft.text, height, none, is_numbered, names)
    == cut_pages + "\u{c}\n" + cut_list
}

table Scrap  | text: Str {
  newline    | "\n"
  blank_line | "\n\n"
  heading    | "\n.A"
  speaker    | "\n@"
  direction  | "\n^"
  dialogue   | "\n~"
  transition | "\n>"
  page_break | "\n===\n"
  open       | "("
  close      | ")"
  space      | " "
  capitals   | "AAAAAAAAAAAAAAAAAAAAAAAAAAAAAAAAAAAAAAAAAAAAAAAAAAAAAAAAAAAAAAAAAAAAAA"
  wide       | "你好世界你好世界👩‍👩‍👧"
  accent     | "\u{301}"
  joiner     | "\u{200d}"
  emoji      | "❤\u{fe0f}"
  word       | " word"
}

test "any jumble stays within the page" (scraps: List<Scrap>, tail: Text, height: PageHeight) {
  is_numbered = each(false, true)
  text = decoding.decode(scraps.map(scrap => scrap.text).join("") + tail)
  everything = screenplay(text, height, none, is_numbered)
  expect everything.lines().all(line => unicode.display_width(line) <= 60)

  printed = screenplay(text, height, :pages, is_numbered)
  for page in printed.split('\u{c}') { expect page.lines().size <= 3 + height }
}

// The claim about the dialogue column leaves this case out.
test "a transition that starts in the dialogue column doesn't disturb the speech" {
  transition = "X".repeat(50)
  printed = screenplay("ANN\nHello.\n\n>{transition}", 55, :pages)
  expect printed.lines()[3..].map(line => (indent_of(line), "{line.trim()}"))
    == [(22, "ANN"), (10, "Hello."), (0, ""), (10, transition)]
}

test "a numbered heading wraps in what its number leaves, and lines up under itself" {
  heading = "A".repeat(50) + " BCDEFG"
  text = ".{heading}\nRain.\n".repeat(9) + ".{heading}\n.{"X".repeat(60)}\nRain."
  lines = screenplay(text, 55, :pages, is_numbered: true).lines().filter(line => line != "")
  expect lines[17..].map(line => "{line}") == [
    "9. {heading}",
    "Rain.",
    "10. {"A".repeat(50)}",
    "    BCDEFG",
    "11. {"X".repeat(56)}",
    "    XXXX",
    "Rain.",
  ]
}

test "a heading that its number makes longer moves the end of the page" {
  text = "a\nb\n\n.{"X".repeat(60)}\n\nc"
  expect screenplay(text, 6, :pages).count("\u{c}") == 0
  expect screenplay(text, 6, :pages, is_numbered: true).cut('\u{c}').1
    == "\n{"2.".pad_start(60)}\n\n1. {"X".repeat(57)}\n   XXX\n\nc\n"
}

type ShortWordSize = Int where 1 <= it <= 10

table Joint      | text: Str {
  hyphen         | "-"
  en_dash        | "–"
  em_dash        | "—"
  no_break_space | "\u{a0}"
  em_space       | "\u{2003}"
}

test "an ordinary word is never cut, whatever joins it to the next and wherever it's printed" (
  joined: List<(ShortWordSize, Joint)>,
  is_numbered: Bool,
) {
  // Each word runs from a Q to a Z, and the program prints neither letter by itself.
  run = joined.first_items(30).map(((size, joint)) => "Q{"A".repeat(size)}Z{joint.text}").join("")
  text = ".{run}QZ\n!{run}QZ\n@{run}QZ\n^{run}QZ\n~{run}QZ\n===\n~Yes.\n>{run}QZ"
  for line in screenplay(text, 55, none, is_numbered).lines() {
    expect line.count("Q") == line.count("Z") and unicode.display_width(line) <= 60
  }
}
