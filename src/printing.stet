// Takes a screenplay through each step in turn, from its text to what's printed: script.stet reads
// its lines, layout.stet sets them in rows, pages.stet divides those into pages and sides.stet
// takes out other scenes. Then sheets.stet prints the pages, and speaker_list.stet the list.
import ./layout
import ./pages { Height, Page, Spans }
import ./scenes { Kept, scenes_to_keep }
import ./script { Line, is_single_line }
import ./sheets {
  is_legible, new_sheet, pages_text, passes_for_dialogue, read_aloud, sheet_lines, text_of,
}
import ./sides
import ./speaker_list { list_text, listing, visible }

pub type Part = pages | speakers

// Whether something other than dialogue starts in the dialogue column.
spec fn has_lookalike(lines: [Line], height: Height, is_numbered: Bool) -> Bool {
  lines.size <= 1 << 48
    and script.all_begin_with_words(lines)
    and script.are_speeches_apart(lines)
    and typeset(lines, height, is_numbered) returns _
    and any row in typeset(lines, height, is_numbered).flat_map(page => page.rows) {
      passes_for_dialogue(row)
    }
}

// Returns the pages and then the list of speakers, or `only` one of them. If there are any `names`,
// both have just the scenes in which those speak.
pub fn screenplay(
  text: Str,
  height: Height,
  only: Part?,
  is_numbered: Bool = false,
  names: [Text] = [],
) -> Text {
  spec typed = script.parse(text)

  // It's refused just when one of the names speaks nowhere.
  claim succeeds == every name in names {
    any line in typed { scenes.is_cue_for(line, name) }
  }

  // Every spoken word is printed once, in order, and nothing else is printed as dialogue.
  claim if succeeds and only == :pages and not has_lookalike(typed, height, is_numbered) {
    read_aloud(result)
      == layout.spoken_in_lines(layout.kept_lines(typed, scenes_to_keep(typed, names)))
  } by {
    rows = typeset(typed, height, is_numbered).flat_map(page => page.rows)
    layout.kept_scenes_say_the_same(rows, typed, is_numbered, scenes_to_keep(typed, names))
  }

  // Nothing is printed but the pages and the list.
  claim if succeeds and typed.is_empty() {
    result.is_empty()
  } else if succeeds {
    kept = scenes_to_keep(typed, names)
    spans = if is_numbered { some(pages.scene_spans(typeset(typed, height, true))) } else { none }
    match only {
      some(:pages) => result == script_pages(typeset(typed, height, is_numbered), kept)
      some(:speakers) => visible(result) == listing(scenes.break_down(typed), spans, kept)
      none => {
        front = script_pages(typeset(typed, height, is_numbered), kept) + "\u{c}\n"
        front.is_prefix_of(result)
          and visible(result[front.size..]) == listing(scenes.break_down(typed), spans, kept)
      }
    }
  }

  lines = script.parse(text)
  kept = scenes_to_keep(lines, names)
  if lines.is_empty() { return "" }
  needs_pages = only != :speakers or is_numbered
  whole = if needs_pages { typeset(lines, height, is_numbered) } else { [] }
  spans: Spans? = if is_numbered { pages.scene_spans(whole) } else { none }
  match only {
    some(:pages) => script_pages(whole, kept)
    some(:speakers) => list_text(lines, spans, kept)
    none => script_pages(whole, kept) + new_sheet + "\n" + list_text(lines, spans, kept)
  }
}

fn typeset(lines: [Line], height: Height, is_numbered: Bool) -> List<Page> {
  proved require script.all_begin_with_words(lines), script.are_speeches_apart(lines)
  claim result == pages.paginate(layout.lay_out(lines, is_numbered), height)

  // Every word is on the pages once, in order, with its own kind, speaker and scene.
  claim layout.words_in_rows(result.flat_map(page => page.rows))
    == layout.words_in_lines(lines, is_numbered)

  // The words that are typed before a break never share a page with those after it.
  claim every place in layout.breaks_in_lines(lines, is_numbered) {
    pages.page_tops(result).has(place)
  } by {
    pages.breaks_are_page_tops(result)
  }

  // Dialogue can be told by its column, if nothing else is known to start there.
  claim if (every line in lines { is_single_line(line.text, line.speaker) })
      and every row in result.flat_map(page => page.rows) { not passes_for_dialogue(row) } {
    every page in result { is_legible(page) }
  }

  pages.paginate(layout.lay_out(lines, is_numbered), height)
}

// This takes the pages so that their memory is free before the list is made.
fn script_pages(take whole: List<Page>, kept: Kept) -> Text {
  claim result == text_of(
    sheet_lines(if kept is :everything { whole } else { sides.keep_scenes(whole, kept) })
  )

  claim if every page in whole { is_legible(page) } {
    read_aloud(result)
      == layout.spoken_in_rows(layout.kept_rows(whole.flat_map(page => page.rows), kept))
  }

  // With nothing to take out, there's no need to copy the pages.
  if kept is :everything { pages_text(whole) } else { pages_text(sides.keep_scenes(whole, kept)) }
}
