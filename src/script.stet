// Works out what each line of a screenplay is, from its shape and its neighbors.
import ./shapes { Kind, Shape, TypedLine }

// A line that isn't blank or a break.
pub data Line {
  kind: Kind,
  text: Str,
  is_spaced: Bool,    // whether it's printed with a blank line above it
  starts_page: Bool,  // whether it's the first line after a break
  speaker: Str?,      // for dialogue or a direction, the name at the top of its speech
  scene: Int,         // the number of its scene, which is 0 before the first heading
}

// A line ending in either would print text outside its column.
pub spec fn is_single_line(text: Str, speaker: Str?) -> Bool {
  not text.has('\n') and if speaker is some(name) { not name.has('\n') }
}

// Whether each line has something to print, and so gets at least one row.
pub spec fn all_begin_with_words(lines: [Line]) -> Bool {
  every line in lines { shapes.begins_with_word(line.text) }
}

// Whether there's another line between one person's speech and another's.
pub spec fn are_speeches_apart(lines: [Line]) -> Bool {
  every i in 1..lines.size { may_adjoin(lines[i - 1].speaker, lines[i].speaker) }
}

pub spec fn may_adjoin(above: Str?, below: Str?) -> Bool {
  above is none or below is none or above == below
}

// Whether a line belongs below a speaker's name. Here and below, a blank line's kind is none,
// and so is a break's.
fn is_speech(kind: Kind?) -> Bool { kind == :dialogue or kind == :direction }

spec fn is_gap(line: Shape) -> Bool { line is :blank | :page_break }

// The positions of the lines that aren't blank or breaks, among the first `count`.
spec fn with_text(lines: [TypedLine], count: Int) -> [Int] {
  range_list(0, count).filter(at => lines.get(at) is some(line) and not is_gap(line.shape))
}

// Whether there's a break above line `at`, with only blank lines between them.
spec fn follows_break(lines: [TypedLine], at: Int) -> Bool {
  above = lines.get(at - 1) else return false
  above.shape == :page_break or (above.shape == :blank and follows_break(lines, at - 1))
}

pub fn parse(text: Str) -> List<Line> {
  spec as_typed = shapes.read_lines(text.lines())
  spec classified = classify(as_typed.map(line => line.shape))

  // Each typed line that isn't blank or a break is here once, in order, with its own text and kind.
  claim result.size == with_text(as_typed, as_typed.size).size
  claim every i, at in with_text(as_typed, as_typed.size) {
    result[i].text == as_typed[at].text and result[i].kind == classified[at]
  }

  // The first line after a break starts a page, and no other is made to.
  claim every i, at in with_text(as_typed, as_typed.size) {
    result[i].starts_page == follows_break(as_typed, at)
  }

  claim every line in result { is_single_line(line.text, line.speaker) }
  claim all_begin_with_words(result)
  claim are_speeches_apart(result)

  // Dialogue and directions belong to the nearest name above, if there's only speech in between.
  claim every i in 0..result.size {
    result[i].speaker
      == if i == 0 or not is_speech(result[i].kind) {
        none
      } else if result[i - 1].kind == :speaker {
        some(result[i - 1].text)
      } else {
        result[i - 1].speaker
      }
  }

  // A scene runs from its heading to just before the next one.
  claim every i in 0..result.size {
    result[i].scene == result[..i + 1].count(line => line.kind == :heading)
  }

  typed = shapes.read_lines(text.lines())
  kinds = classify(typed.map(line => line.shape))
  var lines = List<Line>(), scene = 0, starts_page = false
  for at, line in typed {
    invariant lines.size == with_text(typed, at).size
    invariant every i, from in with_text(typed, at) {
      lines[i].text == typed[from].text and lines[i].kind == kinds[from]
    }

    invariant starts_page == follows_break(typed, at)
    invariant every i, from in with_text(typed, at) {
      lines[i].starts_page == follows_break(typed, from)
    }

    if line.shape == :page_break { starts_page = true }
    kind = kinds[at] else continue
    above = if at > 0 { kinds[at - 1] } else { none }
    speaker = if is_speech(kind) { current_speaker(lines.last()) } else { none }
    if kind == :heading { scene += 1 }
    is_spaced = not is_joined(above, kind)
    lines.push(Line { kind, text: line.text, is_spaced, starts_page, speaker, scene })
    starts_page = false
  }

  lines
}

fn current_speaker(last: Line?) -> Str? {
  line = try last
  if line.kind == :speaker { line.text } else { line.speaker }
}

fn is_joined(above: Kind?, kind: Kind) -> Bool {
  match kind {
    :dialogue | :direction => above == :speaker or is_speech(above)
    :action => above == :action
    :heading | :speaker | :transition => false
  }
}

// Whether line `at` is dialogue, or the first of some directions that have dialogue right below.
spec fn leads_to_dialogue(kinds: [Kind?], at: Int) -> Bool {
  if not 0 <= at < kinds.size { return false }
  kinds[at] == :dialogue or (kinds[at] == :direction and leads_to_dialogue(kinds, at + 1))
}

fn classify(lines: [Shape]) -> List<Kind?> {
  claim result.size == lines.size

  // Only blank lines and breaks are left out.
  claim every i in 0..lines.size { (result[i] is none) == is_gap(lines[i]) }

  // A mark always wins.
  claim every i in 0..lines.size {
    if lines[i] is :forced(kind) { result[i] == kind }
  }

  // An unforced speaker is in capitals, and dialogue follows with no blank line between.
  claim every i in 0..lines.size {
    if result[i] == :speaker and lines[i] != :forced(:speaker) {
      lines[i] == :capitals and leads_to_dialogue(result, i + 1)
    }
  }

  // Capitals that open a paragraph, with ordinary text right below, are always a speaker.
  claim every i in 0..lines.size - 1 {
    if (i == 0 or is_gap(lines[i - 1])) and lines[i] == :capitals and lines[i + 1] == :plain {
      result[i] == :speaker and result[i + 1] == :dialogue
    }
  }

  // Whether an unmarked line is a heading or a transition doesn't depend on where it stands.
  claim every i in 0..lines.size {
    if lines[i] is not :forced(_) {
      (result[i] == :heading) == (lines[i] == :like_heading)
        and (result[i] == :transition) == (lines[i] == :like_transition)
    }
  }

  // Any other unmarked line is part of a speech exactly when it's right below a name or more of
  // one. There, it's spoken unless it's in parentheses.
  claim every i in 0..lines.size {
    if lines[i] is :capitals | :parenthesized | :plain {
      if i > 0 and result[i - 1] is some(:speaker | :dialogue | :direction) {
        result[i] == if lines[i] == :parenthesized { Kind.direction } else { Kind.dialogue }
      } else {
        result[i] != :dialogue and result[i] != :direction
      }
    }
  }

  var kinds = List<Kind?>()
  for at in 0..lines.size {
    // Each kind so far follows from the one above it, which is what the lemma below starts from.
    invariant kinds.size == at and is_classified(lines, kinds)

    kinds.push(kind_at(lines, at, above: if at > 0 { kinds[at - 1] } else { none }))
  }

  prove every i in 0..lines.size {
    if kinds[i] == :speaker and speech_is_ahead(lines, i + 1) { leads_to_dialogue(kinds, i + 1) }
  } by {
    looking_ahead_is_right(lines, kinds, i)
  }

  kinds
}

fn kind_at(lines: [Shape], at: Size, above: Kind?) -> Kind? {
  require at < lines.size

  is_in_speech = above == :speaker or is_speech(above)
  match lines[at] {
    :blank | :page_break => none
    :forced(kind) => kind
    :like_heading => :heading
    :like_transition => :transition
    :parenthesized if is_in_speech => :direction
    _ if is_in_speech => :dialogue
    :capitals if above != :action and would_be_speech(lines, at + 1) => :speaker
    :capitals | :parenthesized | :plain => :action
  }
}

// Whether the lines from `start` would hold dialogue, if there were a speaker above them.
fn would_be_speech(lines: [Shape], start: Size) -> Bool {
  claim result == speech_is_ahead(lines, start)

  for at in start..lines.size {
    if not would_be_direction(lines[at]) { return would_be_dialogue(lines[at]) }
  }

  false
}

fn would_be_direction(line: Shape) -> Bool { line is :parenthesized | :forced(:direction) }

fn would_be_dialogue(line: Shape) -> Bool { line is :forced(:dialogue) | :capitals | :plain }

spec fn speech_is_ahead(lines: [Shape], at: Int) -> Bool {
  if not 0 <= at < lines.size { return false }
  would_be_dialogue(lines[at]) or (would_be_direction(lines[at]) and speech_is_ahead(lines, at + 1))
}

spec fn is_classified(lines: [Shape], kinds: [Kind?]) -> Bool {
  kinds.size <= lines.size <= 1 << 48 and every i in 0..kinds.size {
    kinds[i] == kind_at(lines, i, if i > 0 { kinds[i - 1] } else { none })
  }
}

// What was seen ahead of a name does become directions and dialogue, once it's reached.
proof fn looking_ahead_is_right(lines: [Shape], kinds: [Kind?], at: Int) {
  require 0 <= at < lines.size, kinds.size == lines.size, is_classified(lines, kinds)
  claim if (kinds[at] == :speaker or is_speech(kinds[at])) and speech_is_ahead(lines, at + 1) {
    leads_to_dialogue(kinds, at + 1)
  }

  decreases lines.size - at

  if at + 1 < lines.size { looking_ahead_is_right(lines, kinds, at + 1) }
}
