// Types generated screenplays, and keeps what the writer meant by each word. It uses none of the
// program's code, so that it can't share a mistake with it.

type WordCount = Int where 1 <= it <= 150
type FewWords = Int where 1 <= it <= 20

table Name     | mark: Str | bare: Str                                   | extension: Str {
  ann          | ""        | "ANN"                                       | ""
  bob          | ""        | "BOB"                                       | ""
  voice_over   | ""        | "ANN"                                       | " (V.O.)"
  continuing   | ""        | "BOB"                                       | " (O.S.) (cont'd)"
  lower_case   | "@"       | "Ann"                                       | ""
  nearly_wraps | ""        | "DETECTIVE SERGEANT MORRISON"               | " (O.S.)"
  wraps        | ""        | "THE OLD WOMAN WHO LIVES ACROSS THE STREET" | " (V.O.)"
}

pub type Turn { direction: FewWords?, words: WordCount, is_forced: Bool }

pub type Paragraph =
  | heading(FewWords)
  | forced_heading
  | action(WordCount)
  | forced_action
  | lone_capitals
  | capitals_over_direction
  | silent_speaker(Name)
  | transition
  | forced_transition
  | speech(Name, Turn, List<Turn>)
  | after_blank_line(Turn, List<Turn>)  // goes on with the speech above, if there is one
  | run_on_heading(FewWords)            // this and the next have no blank line above them
  | run_on_transition
  | page_break(is_run_on: Bool)

pub type Column = left | dialogue | direction | name | right

// `speaker` is empty outside a speech.
pub data Word { column: Column, speaker: Text, text: Text }
pub data Scene { heading: Text, speakers: List<Text> = [] }

// The first of `scenes` is what comes before any heading. `breaks` has the number of words that
// were typed above each break.
pub data Draft {
  text: Text = "",
  words: List<Word> = [],
  scenes: List<Scene> = [Scene { heading: "" }],
  breaks: List<Int> = [],
  speaker: Text = "",
}

pub fn Draft.new(paragraphs: [Paragraph]) -> Draft {
  var draft = Draft {}
  for paragraph in paragraphs { draft.write(paragraph) }
  draft
}

fn Draft.write(edit self, paragraph: Paragraph) {
  if paragraph is not :after_blank_line(_, _) | :page_break(_) { @speaker = "" }
  if paragraph is :run_on_heading(_) | :run_on_transition | :page_break(true) { _ = @text.pop() }
  match paragraph {
    :heading(words) | :run_on_heading(words) => @open_scene("", "INT. {@new_words(words)}")
    :forced_heading => @open_scene(".", "THE BARN")
    :action(words) => @type_line(:left, "", @new_words(words))
    :forced_action => {
      @type_line(:left, "!", "BANG")
      @type_line(:left, "", @new_words(3))
    }
    :lone_capitals => @type_line(:left, "", "BANG")
    :capitals_over_direction => {
      @type_line(:left, "", "BANG")
      @type_line(:left, "", "(far off)")
    }
    :silent_speaker(name) => @open_speech("@", name)
    :transition | :run_on_transition => @type_line(:right, "", "CUT TO:")
    :page_break(_) => {
      @text += "===\n"
      @breaks.push(@words.size)
    }
    :forced_transition => @type_line(:right, ">", @new_words(2))
    :speech(name, first, rest) => {
      @open_speech(name.mark, name)
      @say(first)
      for turn in rest { @say(turn) }
    }
    :after_blank_line(first, rest) => {
      @say(Turn { ..first, is_forced: true })
      for turn in rest { @say(turn) }
    }
  }

  @text += "\n"
}

fn Draft.open_scene(edit self, mark: Str, heading: Str) {
  @type_line(:left, mark, heading)
  @scenes.push(Scene { heading })
}

fn Draft.open_speech(edit self, mark: Str, name: Name) {
  @type_line(:name, mark, name.bare + name.extension)
  @speaker = name.bare + name.extension
  edit listed = @scenes[@scenes.size - 1].speakers
  if not listed.any(other => other.equals_no_case_ascii(name.bare)) { listed.push(name.bare) }
}

// A forced line is made to look like the other kind, so that only its mark can make it right.
fn Draft.say(edit self, turn: Turn) {
  if turn.is_forced {
    if turn.direction is some(words) { @type_line(:direction, "^", @new_words(words)) }
    @type_line(:dialogue, "~", "({@new_words(turn.words)})")
  } else {
    if turn.direction is some(words) { @type_line(:direction, "", "({@new_words(words)})") }
    @type_line(:dialogue, "", @new_words(turn.words))
  }
}

// Each of these is different, so one that's lost, repeated or moved will show.
fn Draft.new_words(self, count: Size) -> Text {
  List.filled_by(count, at => "w{@words.size + at}").join(" ")
}

fn Draft.type_line(edit self, column: Column, mark: Str, line: Str) {
  @text += "{mark}{line}\n"
  for text in line.words() { @words.push(Word { column, speaker: @speaker, text }) }
}
