// Turns a screenplay into the text that's printed.
part proofs/printing

import ./speaker_list { list_text, listing, visible }
import ./layout { Row }
import ./pages { Footer, Height, Page, Spans }
import ./scenes { Kept, scenes_to_keep }
import ./script { Line, is_single_line }
import ./sides
import ./wrapping { words }

// A form feed makes a printer start a new sheet.
const new_sheet = "\u{c}"

pub type Part = pages | speakers

spec fn text_of(lines: [[u8]]) -> [u8] { lines.flat_map(line => line + ['\n']) }

spec fn at_column(indent: Int, text: [u8]) -> [u8] { repeated_byte(' ', indent) + text }

spec fn row_line(row: Row) -> [u8] {
  if row.has_number {
    layout.number_text(row.scene) + row.text
  } else {
    at_column(row.indent, row.text)
  }
}

// The lines that are printed for some pages. Each after the first begins with a form feed.
spec fn sheets(all: [Page]) -> [[u8]] {
  last = all.last() else return []
  top = if all.size > 1 { "\u{c}".bytes } else { [] }
  number = (signed_decimal(last.number) + ['.']).pad_start(60, ' ')
  sheets(all[..all.size - 1]) + [top, number, []] + script_on(last)
}

// The lines below a page's number.
spec fn script_on(page: Page) -> [[u8]] {
  // As printed, a page is as long as it was measured to be, and ends with its footer or last row.
  claim result.size == pages.lines_on(page)
  claim if page.footer is some(footer) {
    result.last() is some(line) and line.ends_with(footer.text)
  } else if page.rows.last() is some(row) {
    result.last() == row_line(row)
  }

  page.repeated_name.map(name => at_column(22, name))
    + row_lines(page.rows)
    + footer_lines(page.footer)
}

spec fn row_lines(rows: [Row]) -> [[u8]] {
  claim result.size == pages.lines_taken(rows)

  last = rows.last() else return []
  above = row_lines(rows[..rows.size - 1])
  line = row_line(last)
  if rows.size > 1 and last.is_spaced { above + [[], line] } else { above + [line] }
}

spec fn footer_lines(footer: Footer?) -> [[u8]] {
  shown = footer else return []
  [at_column(if shown == :more { 22 } else { 60 - shown.text.size }, shown.text)]
}

// The words that a reader finds in the dialogue column of some printed text.
spec fn read_aloud(text: [u8]) -> [[u8]] { text.parts('\n').flat_map(line => spoken_on(line)) }

spec fn spoken_on(line: [u8]) -> [[u8]] {
  opaque
  if line.skip(0, " ") == 10 { words(line) } else { [] }
}

// A transition ends at the right margin, so one that's 50 columns wide starts where dialogue does.
// So does a heading whose number has eight digits.
spec fn passes_for_dialogue(row: Row) -> Bool {
  row.kind is :transition | :heading and row.indent == 10
}

spec fn has_lookalike(lines: [Line], height: Height, is_numbered: Bool) -> Bool {
  lines.size <= 1 << 48
    and script.all_begin_with_words(lines)
    and script.are_speeches_apart(lines)
    and typeset(lines, height, is_numbered) returns _
    and any row in typeset(lines, height, is_numbered).flat_map(page => page.rows) {
      passes_for_dialogue(row)
    }
}

// Returns the pages and then the list of speakers, or `only` one of them. If there are any `names`,
// both have just the scenes in which those speak.
pub fn screenplay(
  text: Str,
  height: Height,
  only: Part?,
  is_numbered: Bool = false,
  names: [Text] = [],
) -> Text {
  spec typed = script.parse(text)

  // It's refused just when one of the names speaks nowhere.
  claim succeeds == every name in names {
    any line in typed { scenes.is_cue_for(line, name) }
  }

  // Every spoken word is printed once, in order, and nothing else is printed as dialogue.
  claim if succeeds and only == :pages and not has_lookalike(typed, height, is_numbered) {
    read_aloud(result)
      == layout.spoken_in_lines(layout.kept_lines(typed, scenes_to_keep(typed, names)))
  }

  // Nothing is printed but the pages and the list.
  claim if succeeds and typed.is_empty() {
    result.is_empty()
  } else if succeeds {
    kept = scenes_to_keep(typed, names)
    spans = if is_numbered { some(pages.scene_spans(typeset(typed, height, true))) } else { none }
    match only {
      some(:pages) => result == script_pages(typeset(typed, height, is_numbered), kept)
      some(:speakers) => visible(result) == listing(scenes.break_down(typed), spans, kept)
      none => {
        front = script_pages(typeset(typed, height, is_numbered), kept) + "\u{c}\n"
        front.is_prefix_of(result)
          and visible(result[front.size..]) == listing(scenes.break_down(typed), spans, kept)
      }
    }
  }

  lines = script.parse(text)
  kept = scenes_to_keep(lines, names)
  if lines.is_empty() { return "" }
  needs_pages = only != :speakers or is_numbered
  whole = if needs_pages { typeset(lines, height, is_numbered) } else { [] }
  spans: Spans? = if is_numbered { pages.scene_spans(whole) } else { none }
  match only {
    some(:pages) => script_pages(whole, kept)
    some(:speakers) => list_text(lines, spans, kept)
    none => script_pages(whole, kept) + new_sheet + "\n" + list_text(lines, spans, kept)
  }
}

// This takes the pages so that their memory is free before the list is made.
fn script_pages(take whole: List<Page>, kept: Kept) -> Text {
  claim result
    == text_of(sheets(if kept is :everything { whole } else { sides.keep_scenes(whole, kept) }))

  claim if every page in whole { is_legible(page) } {
    read_aloud(result)
      == layout.spoken_in_rows(layout.kept_rows(whole.flat_map(page => page.rows), kept))
  }

  // With nothing to take out, there's no need to copy the pages.
  if kept is :everything { pages_text(whole) } else { pages_text(sides.keep_scenes(whole, kept)) }
}

fn pages_text(all: [Page]) -> Text {
  claim result == text_of(sheets(all))
  claim if every page in all { is_legible(page) } {
    read_aloud(result) == layout.spoken_in_rows(all.flat_map(page => page.rows))
  } by {
    sheets_read_back(all)
  }

  var output = ""
  for index, page in all {
    invariant output == text_of(sheets(all[..index]))

    if index > 0 { output += new_sheet }
    output += page_text(page)
  }

  output
}

fn typeset(lines: [Line], height: Height, is_numbered: Bool) -> List<Page> {
  proved require script.all_begin_with_words(lines), script.are_speeches_apart(lines)
  claim result == pages.paginate(layout.lay_out(lines, is_numbered), height)

  // Every word is on the pages once, in order, with its own kind and speaker.
  claim layout.words_in_rows(result.flat_map(page => page.rows))
    == layout.words_in_lines(lines, is_numbered)

  // Everything that's spoken is on the pages once, in order.
  claim layout.spoken_in_rows(result.flat_map(page => page.rows)) == layout.spoken_in_lines(lines)

  // The same goes for any choice of scenes.
  claim every kept: Kept {
    layout.spoken_in_rows(layout.kept_rows(result.flat_map(page => page.rows), kept))
      == layout.spoken_in_lines(layout.kept_lines(lines, kept))
  } by {
    layout.kept_scenes_say_the_same(result.flat_map(page => page.rows), lines, is_numbered, kept)
  }

  // The words that are typed before a break never share a page with those after it.
  claim every place in layout.breaks_in_lines(lines, is_numbered) {
    pages.page_tops(result).has(place)
  } by {
    pages.breaks_are_page_tops(result)
  }

  // Dialogue can be told by its column, if nothing else is known to start there.
  claim if (every line in lines { is_single_line(line.text, line.speaker) })
      and every row in result.flat_map(page => page.rows) { not passes_for_dialogue(row) } {
    every page in result { is_legible(page) }
  }

  pages.paginate(layout.lay_out(lines, is_numbered), height)
}

fn page_text(page: Page) -> Text {
  spec header = text_of([[], (signed_decimal(page.number) + ['.']).pad_start(60, ' '), []])
  claim result == header + text_of(script_on(page))

  var text = "\n" + "{page.number}.".pad_start(layout.page_width) + "\n\n"
  for at, name in page.repeated_name {
    invariant text == header + text_of(page.repeated_name[..at].map(row => at_column(22, row)))

    text += indented(layout.column(:speaker).indent, name)
  }

  spec top = text
  for at, row in page.rows {
    invariant text == top + text_of(row_lines(page.rows[..at]))

    if at > 0 and row.is_spaced { text += "\n" }
    text += row_text(row)
  }

  if page.footer is some(footer) { text += indented(footer_indent(footer), footer.text) }
  text
}

fn row_text(row: Row) -> Text {
  claim result == row_line(row) + ['\n']

  if row.has_number { return layout.scene_number(row.scene) + row.text + "\n" }
  indented(row.indent, row.text)
}

fn footer_indent(footer: Footer) -> Int {
  match footer {
    :more => layout.column(:speaker).indent
    :continued | :end_of_script | :end_of_scene => layout.page_width - footer.text.size
  }
}

fn indented(indent: Int, text: Str) -> Text {
  claim result == at_column(indent, text) + ['\n']

  " ".repeat(indent) + text + "\n"
}
