// Prints the list of who speaks in each scene.
part proofs/speaker_list

import ./layout
import ./pages { Span, Spans }
import ./scenes { Breakdown, Kept, Scene, is_kept }
import ./script { Line }
import ./wrapping

// A text without its spacing.
pub spec fn visible(text: [u8]) -> [u8] { text.filter(byte => byte is not ' ' | '\n') }

// What the list of speakers says, apart from its spacing.
pub spec fn listing(breakdown: Breakdown, spans: Spans?, kept: Kept) -> [u8] {
  list_top(breakdown, spans, kept) + numbered_entries(breakdown.scenes, spans, kept)
}

spec fn list_top(breakdown: Breakdown, spans: Spans?, kept: Kept) -> [u8] {
  opaque
  has_opening = is_kept(0, kept) and (breakdown.opening.size > 0 or breakdown.scenes.size == 0)
  opening = if has_opening {
    entry("(before any scene heading)", spans?.get(0), breakdown.opening)
  } else {
    []
  }

  visible("WHO SPEAKS IN EACH SCENE\n") + opening
}

spec fn numbered_entries(all: [Scene], spans: Spans?, kept: Kept) -> [u8] {
  last = all.last() else return []
  above = numbered_entries(all[..all.size - 1], spans, kept)
  if not is_kept(all.size, kept) { return above }
  number = visible(signed_decimal(all.size) + ['.'])
  above + number + entry(last.heading, spans?.get(all.size), last.speakers)
}

// Each entry gives its scene's pages, unless `spans` is none.
pub fn list_text(lines: [Line], spans: Spans?, kept: Kept) -> Text {
  claim visible(result) == listing(scenes.break_down(lines), spans, kept)

  breakdown = scenes.break_down(lines)
  margin = layout.scene_number(breakdown.scenes.size).size
  var text = "WHO SPEAKS IN EACH SCENE\n"
  proof padding_is_invisible(margin)
  if kept.has(0) and (not breakdown.opening.is_empty() or breakdown.scenes.is_empty()) {
    text += list_entry(
      " ".repeat(margin),
      "(before any scene heading)",
      spans?.get(0),
      breakdown.opening,
    )
  }

  for index, scene in breakdown.scenes {
    invariant visible(text)
      == list_top(breakdown, spans, kept) + numbered_entries(breakdown.scenes[..index], spans, kept)

    number = index + 1
    if not kept.has(number) { continue }
    proof number_shows(number, margin)
    prefix = layout.scene_number(number).pad_start(margin)
    text += list_entry(prefix, scene.heading, spans?.get(number), scene.speakers)
  }

  text
}

spec fn entry(heading: [u8], span: Span?, speakers: [Text]) -> [u8] {
  visible(heading)
    + visible(page_row(span))
    + if speakers.is_empty() {
      visible("(nobody speaks)")
    } else {
      speakers.flat_map(name => visible(name))
    }
}

fn list_entry(number: Str, heading: Str, span: Span?, speakers: [Text]) -> Text {
  claim visible(result) == visible(number) + entry(heading, span, speakers)

  margin = " ".repeat(number.size + 2)
  proof padding_is_invisible(number.size + 2)
  var text = "\n" + hanging(number, heading, indent: number.size)
  text += span_row(span, indent: number.size)
  for at, name in speakers {
    invariant visible(text)
      == visible(number)
        + visible(heading)
        + visible(page_row(span))
        + speakers[..at].flat_map(each => visible(each))

    text += hanging(margin, name, indent: margin.size + 2)
  }

  if speakers.is_empty() {
    text += hanging(margin, "(nobody speaks)", indent: margin.size)
  }

  text
}

spec fn page_row(span: Span?) -> [u8] {
  opaque
  shown = span else return []
  if shown.first == shown.last { return "page ".bytes + signed_decimal(shown.first) }
  "pages ".bytes + signed_decimal(shown.first) + "-" + signed_decimal(shown.last)
}

fn span_row(span: Span?, indent: Int) -> Text {
  claim visible(result) == visible(page_row(span))

  some(Span { first, last }) = span else return ""
  text = if first == last { "page {first}" } else { "pages {first}-{last}" }
  proof padding_is_invisible(indent)
  " ".repeat(indent) + text + "\n"
}

// Wraps `text` to the right of `prefix`. Its later rows start at `indent`.
fn hanging(prefix: Str, text: Str, indent: Int) -> Text {
  require indent >= prefix.size
  claim visible(result) == visible(prefix) + visible(text)

  rows = wrapping.wrap(text, layout.page_width - indent)
  proof joined_rows_show(rows, "\n".bytes + " ".repeat(indent))
  proof ink_shows(text)
  prefix + rows.join("\n" + " ".repeat(indent)) + "\n"
}
