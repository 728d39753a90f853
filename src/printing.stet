// Turns a screenplay into the text that's printed.
import ./layout
import ./pages { Footer, Height, Page }
import ./scenes
import ./script { Line }
import ./wrapping

// A form feed makes a printer start a new sheet.
const new_sheet = "\u{c}"

pub type Part = pages | speakers

// Returns the pages and then the list of speakers, or `only` one of them.
pub fn screenplay(text: Str, height: Height, only: Part?) -> Text {
  lines = script.parse(text)
  if lines.is_empty() { return "" }
  match only {
    some(:pages) => script_pages(lines, height)
    some(:speakers) => speaker_list(lines)
    none => script_pages(lines, height) + new_sheet + "\n" + speaker_list(lines)
  }
}

fn script_pages(lines: [Line], height: Height) -> Text {
  var output = ""
  for index, page in typeset(lines, height) {
    if index > 0 { output += new_sheet }
    output += page_text(page, number: index + 1)
  }

  output
}

fn typeset(lines: [Line], height: Height) -> List<Page> {
  // Every word is on the pages once, in order, with its own kind and speaker.
  claim layout.words_in_rows(result.flat_map(page => page.rows)) == layout.words_in_lines(lines)

  // Everything that's spoken is on the pages once, in order.
  claim layout.spoken_in_rows(result.flat_map(page => page.rows)) == layout.spoken_in_lines(lines)

  pages.paginate(layout.lay_out(lines), height)
}

fn page_text(page: Page, number: Int) -> Text {
  var text = "\n" + "{number}.".pad_start(layout.page_width) + "\n\n"
  for name in page.repeated_name { text += indented(layout.column(:speaker).indent, name) }
  for at, row in page.rows {
    if at > 0 and row.is_spaced { text += "\n" }
    text += indented(row.indent, row.text)
  }

  if page.footer is some(footer) { text += indented(footer_indent(footer), footer.text) }
  text
}

fn footer_indent(footer: Footer) -> Int {
  match footer {
    :more => layout.column(:speaker).indent
    :continued | :end_of_script => layout.page_width - footer.text.size
  }
}

fn speaker_list(lines: [Line]) -> Text {
  breakdown = scenes.break_down(lines)
  margin = "{breakdown.scenes.size}. ".size
  var text = "WHO SPEAKS IN EACH SCENE\n"
  if not breakdown.opening.is_empty() or breakdown.scenes.is_empty() {
    text += list_entry(" ".repeat(margin), "(before any scene heading)", breakdown.opening)
  }

  for index, scene in breakdown.scenes {
    text += list_entry("{index + 1}. ".pad_start(margin), scene.heading, scene.speakers)
  }

  text
}

fn list_entry(number: Str, heading: Str, speakers: [Str]) -> Text {
  margin = " ".repeat(number.size + 2)
  var text = "\n" + hanging(number, heading)
  for name in speakers { text += hanging(margin, name) }
  if speakers.is_empty() { text += hanging(margin, "(nobody speaks)") }
  text
}

// Wraps `text` to the right of `prefix`.
fn hanging(prefix: Str, text: Str) -> Text {
  rows = wrapping.wrap(text, layout.page_width - prefix.size)
  prefix + rows.join("\n" + " ".repeat(prefix.size)) + "\n"
}

fn indented(indent: Int, text: Str) -> Text { " ".repeat(indent) + text + "\n" }
