// Reads what was printed as a person would, with none of the program's code.

pub type PageHeight = Int where 6 <= it <= 55

pub fn indent_of(line: Str) -> Int { line.size - line.trim_start().size }

pub fn opens_scene(line: Str) -> Bool { line.starts_with("INT. ") or line == "THE BARN" }

// Returns the lines below each page's number, and checks that those numbers count up from 1.
pub fn read_sheets(printed: Str) -> List<List<Str>> {
  var bodies = List<List<Str>>()
  if printed.is_empty() { return bodies }
  for index, sheet in printed.split('\u{c}').list() {
    lines = sheet.lines()
    expect lines[..3].map(line => "{line.trim()}") == ["", "{index + 1}.", ""]
    bodies.push(copy lines[3..])
  }

  bodies
}

// A printed line that isn't a page's number. A footer counts as in the scene of the row above it,
// and a repeated name as in that of the speech below.
pub data Placed { page: Int, scene: Int, text: Text }

pub fn read_places(printed: Str) -> List<Placed> {
  var placed = List<Placed>(), scene = 0
  for index, lines in read_sheets(printed) {
    for at, text in lines {
      // The blank line above a heading goes with that heading.
      if text.is_empty() or at == 0 {
        first = if text.is_empty() { lines[at + 1] } else { text }
        if opens_scene(first.trim_prefix("{scene + 1}. ")) { scene += 1 }
      }

      placed.push(Placed { page: index + 1, scene, text })
    }
  }

  placed
}

// Returns each entry of a printed list, with its scene's number.
pub fn list_entries(printed: Str) -> List<(Int, Text)> {
  entries = printed.trim_end().split_text("\n\n").list()[1..]
  entries.map(entry => (entry.trim_start().cut('.').0.to_int() else 0, "{entry}"))
}
