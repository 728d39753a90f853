// Checks the pages by reading them as they're printed.
import ./drafts { Column, Draft, Paragraph, Word }
import ./printing { screenplay }
import ./printouts { PageHeight, indent_of, opens_scene, read_sheets }

fn column_of(line: Str) -> Column {
  match indent_of(line) {
    0 => :left
    10 => :dialogue
    16 | 17 => :direction
    22 => :name
    _ if line.size == 60 => :right
    else => panic("a line is in no column")
  }
}

// The reader only knows who's speaking from a name on this page.
fn read_words(lines: [Str]) -> List<Word> {
  var words = List<Word>(), name = List<Str>()
  for at, line in lines {
    if line.is_empty() { continue }
    column = column_of(line)
    starts_name = column == :name and at > 0 and lines[at - 1].is_empty()
    if starts_name or column is :left | :right { name.clear() }
    if column == :name { name.push(line.trim()) }
    speaker = if column == :name { "" } else { name.join(" ") }
    for text in line.words() { words.push(Word { column, speaker, text }) }
  }

  words
}

// Checks that each heading has its number and is lined up, and then moves it back to the margin.
fn without_numbers(printed: Str, draft: Draft) -> Text {
  var plain = "", scene = 0
  for line in printed.lines() {
    expect line.size <= 60 and not opens_scene(line)
    if line.strip_prefix("{scene + 1}. ") is some(heading) {
      scene += 1
      expect draft.scenes[scene].heading.starts_with(heading)
      plain += "{heading}\n"
    } else if indent_of(line) == "{scene}. ".size {
      expect draft.scenes[scene].heading.contains(line.trim_start())
      plain += "{line.trim_start()}\n"
    } else {
      plain += "{line}\n"
    }
  }

  expect scene == draft.scenes.size - 1
  plain
}

fn check_pages(printed: Str, draft: Draft, height: PageHeight) {
  var seen = List<Word>(), said_more = false
  for lines in read_sheets(printed) {
    expect 1 <= lines.size <= height and lines.all(line => line.size <= 60)

    last = lines[lines.size - 1]
    has_footer = last.trim() is "(MORE)" | "(CONTINUED)" | "(END OF SCRIPT)"
    expect not last.is_blank() and (has_footer or column_of(last) != :name)
    expect not draft.scenes.any(scene => scene.heading.ends_with(last))

    // This is empty unless the page before stopped inside someone's speech.
    speaker = draft.words[seen.size].speaker
    expect said_more == not speaker.is_empty()
    repeated = speaker
      + if said_more and not speaker.ends_with("(cont'd)") { " (CONT'D)" } else { "" }
    repeated_size = repeated.words().count()

    words = read_words(lines[..lines.size - Int(has_footer)])
    expect words[repeated_size].speaker == repeated
    for at, word in words[repeated_size..] {
      expect at == 0 or not draft.breaks.has(seen.size)
      seen.push(if word.speaker == repeated { Word { ..word, speaker } } else { word })
    }

    said_more = last.trim() == "(MORE)"
  }

  expect seen == draft.words and not said_more
}

test "the printed pages keep every rule" (paragraphs: List<Paragraph>, height: PageHeight) {
  draft = Draft(paragraphs)
  if draft.words.is_empty() { return }
  check_pages(screenplay(draft.text, height, :pages), draft, height)
}

test "numbered pages keep every rule" (paragraphs: List<Paragraph>, height: PageHeight) {
  draft = Draft(paragraphs)
  if draft.words.is_empty() { return }
  printed = screenplay(draft.text, height, :pages, is_numbered: true)
  check_pages(without_numbers(printed, draft), draft, height)
}

// Returns what's below each page's number.
fn page_bodies(text: Str, height: PageHeight) -> List<Text> {
  printed = screenplay(text, height, :pages)
  read_sheets(printed).map(lines => lines.join("\n"))
}

test "what's on each side of a break is paged as if it were a script of its own" (
  first: List<Paragraph>,
  second: List<Paragraph>,
  height: PageHeight,
) {
  // The second act opens with a heading, so that no speech goes on into it.
  (above, below) = (Draft(first).text, ".ACT TWO\n" + Draft(second).text)
  (stops, goes_on) = ("(END OF SCRIPT)".pad_start(60), "(CONTINUED)".pad_start(60))
  expect page_bodies("{above}===\n{below}", height)
    == page_bodies(above, height).map(page => page.replace(stops, goes_on))
      + page_bodies(below, height)
}

// The claim about the dialogue column leaves this case out.
test "a transition that starts in the dialogue column doesn't disturb the speech" {
  transition = "X".repeat(50)
  printed = screenplay("ANN\nHello.\n\n>{transition}", 55, :pages)
  expect printed.lines()[3..].map(line => (indent_of(line), "{line.trim()}"))
    == [(22, "ANN"), (10, "Hello."), (0, ""), (10, transition)]
}

test "a numbered heading wraps in what its number leaves, and lines up under itself" {
  heading = "A".repeat(50) + " BCDEFG"
  text = ".{heading}\nRain.\n".repeat(9) + ".{heading}\n.{"X".repeat(60)}\nRain."
  lines = screenplay(text, 55, :pages, is_numbered: true).lines().filter(line => line != "")
  expect lines[17..].map(line => "{line}") == [
    "9. {heading}",
    "Rain.",
    "10. {"A".repeat(50)}",
    "    BCDEFG",
    "11. {"X".repeat(56)}",
    "    XXXX",
    "Rain.",
  ]
}

test "a heading that its number makes longer moves the end of the page" {
  text = "a\nb\n\n.{"X".repeat(60)}\n\nc"
  expect screenplay(text, 6, :pages).count("\u{c}") == 0
  expect screenplay(text, 6, :pages, is_numbered: true).cut('\u{c}').1
    == "\n{"2.".pad_start(60)}\n\n1. {"X".repeat(57)}\n   XXX\n\nc\n"
}
