// Writes generated screenplays, and checks the rules by reading the printed text as a person would.
import unicode
import ./decoding

type WordCount = Int where 1 <= it <= 150
type PageHeight = Int where 6 <= it <= 55
type Name = ann | bob
type Turn { has_direction: Bool, words: WordCount }

type Paragraph =
  | heading
  | action(WordCount)
  | lone_capitals
  | silent_speaker(Name)
  | transition
  | speech(Name, Turn, List<Turn>)

// Each spoken word is different, and is kept with its speaker.
type Draft { text: Text = "", spoken: List<(Text, Text)> = [] }

fn Draft.write(edit self, paragraph: Paragraph) {
  match paragraph {
    :heading => @text += "INT. BARN\n"
    :action(words) => @text += "rain ".repeat(words) + "\n"
    :lone_capitals => @text += "BANG\n"
    :silent_speaker(name) => @text += "@{name.name.upper_ascii()}\n"
    :transition => @text += "CUT TO:\n"
    :speech(name, first, rest) => {
      speaker = name.name.upper_ascii()
      @text += "{speaker}\n"
      @say(speaker, first)
      for turn in rest { @say(speaker, turn) }
    }
  }

  @text += "\n"
}

fn Draft.say(edit self, speaker: Str, turn: Turn) {
  if turn.has_direction { @text += "(softly)\n" }
  for _ in 0..turn.words {
    word = "w{@spoken.size}"
    @text += "{word} "
    @spoken.push((speaker, word))
  }

  @text += "\n"
}

fn indent_of(line: Str) -> Int { line.size - line.trim_start().size }

test "the printed pages keep every rule" (paragraphs: List<Paragraph>, height: PageHeight) {
  var draft = Draft {}
  for paragraph in paragraphs { draft.write(paragraph) }
  if paragraphs.is_empty() { return }

  var heard = List<(Text, Text)>(), said_more = false
  printed = screenplay(draft.text, height, :pages)
  for page in printed.split('\u{c}') {
    page_lines = page.lines()
    lines = page_lines[3..]
    expect 1 <= lines.size <= height and lines.all(line => line.size <= 60)

    last = lines[lines.size - 1].trim()
    expect last is not "" | "INT. BARN" | "ANN" | "BOB" | "ANN (CONT'D)" | "BOB (CONT'D)"
    expect lines[0].ends_with(" (CONT'D)") == said_more
    said_more = last == "(MORE)"

    // The reader only knows who's speaking from a name on this page.
    var speaker = ""
    for line in lines {
      if line.contains("BANG") { expect line == "BANG" }
      match indent_of(line) {
        22 => speaker = line.trim().trim_suffix(" (CONT'D)")
        16 => {}
        10 => for word in line.words() { heard.push((speaker, word)) }
        else => speaker = ""
      }
    }
  }

  expect heard == draft.spoken and not said_more
}

table Scrap  | text: Str {
  newline    | "\n"
  blank_line | "\n\n"
  heading    | "\n.A"
  speaker    | "\n@"
  direction  | "\n^"
  dialogue   | "\n~"
  transition | "\n>"
  open       | "("
  close      | ")"
  space      | " "
  capitals   | "AAAAAAAAAAAAAAAAAAAAAAAAAAAAAAAAAAAAAAAAAAAAAAAAAAAAAAAAAAAAAAAAAAAAAA"
  wide       | "你好世界你好世界👩‍👩‍👧"
  accent     | "\u{301}"
}

test "any jumble stays within the page" (scraps: List<Scrap>, tail: Text, height: PageHeight) {
  text = decoding.decode(scraps.map(scrap => scrap.text).join("") + tail)
  everything = screenplay(text, height, none)
  expect everything.lines().all(line => unicode.display_width(line) <= 60)

  printed = screenplay(text, height, :pages)
  for page in printed.split('\u{c}') { expect page.lines().size <= 3 + height }
}
