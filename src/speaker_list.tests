// Checks the list of speakers by reading it as it's printed.
import ./drafts { Draft, Paragraph }
import ./printing { screenplay }
import ./printouts { PageHeight, indent_of, list_entries, read_places }

test "the printed list has each scene, with just its speakers" (paragraphs: List<Paragraph>) {
  draft = Draft(paragraphs)
  if draft.words.is_empty() { return }
  var expected: List<Text> = ["WHO SPEAKS IN EACH SCENE"]
  for number, scene in draft.scenes {
    if number == 0 and scene.speakers.is_empty() and draft.scenes.size > 1 { continue }
    heading = if number == 0 { "(before any scene heading)" } else { "{number}. {scene.heading}" }
    names = if scene.speakers.is_empty() { "(nobody speaks)" } else { scene.speakers.join("|") }
    expected.push("{heading}|{names}")
  }

  name_indent = "{draft.scenes.size - 1}. ".size + 2
  printed = screenplay(draft.text, 55, :speakers)
  var entries: List<Text> = [""]
  for line in printed.lines() {
    if line.is_empty() { entries.push("") }
    edit entry = entries[entries.size - 1]
    if not entry.is_empty() {
      entry += if indent_of(line) == name_indent { "|" } else { " " }
    }

    entry += line.trim()
  }

  expect entries == expected
}

test "the numbered list has each scene's pages, and is otherwise the same" (
  paragraphs: List<Paragraph>,
  height: PageHeight,
) {
  draft = Draft(paragraphs)
  if draft.words.is_empty() { return }
  placed = read_places(screenplay(draft.text, height, :pages, is_numbered: true))
  margin = " ".repeat("{draft.scenes.size - 1}. ".size)
  entries = list_entries(screenplay(draft.text, height, :speakers))
  var expected = "WHO SPEAKS IN EACH SCENE\n"
  for (scene, entry) in entries {
    numbers = placed.filter(line => line.scene == scene).map(line => line.page)
    (first, last) = (numbers[0], numbers[numbers.size - 1])
    row = if first == last { "page {first}" } else { "pages {first}-{last}" }
    (heading, some(names)) = entry.cut_text("\n{margin}  ") else panic("an entry has no names")
    expected += "\n{heading}\n{margin}{row}\n{margin}  {names}\n"
  }

  expect screenplay(draft.text, height, :speakers, is_numbered: true) == expected
}

test "a name that wraps in the list doesn't pass for two speakers" {
  name = "ANN, BOB, THE VICAR AND ALL OF THE OTHERS WHO ARE IN THE CHOIR"
  expect screenplay(".A\n{name}\nAmen.\n\nCY\nAmen.", 55, :speakers).lines()[3..]
    == ["     ANN, BOB, THE VICAR AND ALL OF THE OTHERS WHO ARE IN", "       THE CHOIR", "     CY"]
}

type NameLength = Int where 1 <= it <= 40

test "each name in the list can be told from the next, however long" (lengths: List<NameLength>) {
  names = List.filled_by(lengths.size, at => "N{at}" + " AND CO".repeat(lengths[at]))
  text = ".A\n@ANN\n" + names.map(name => "@{name}\n").join("")
  rows = screenplay(text, 55, :speakers).lines()[3..]
  var seen = List<Text>()
  for row in rows {
    if indent_of(row) == indent_of(rows[0]) {
      seen.push(row.trim())
    } else {
      seen[seen.size - 1] += " {row.trim()}"
    }
  }

  expect seen[1..] == names and rows.all(row => row.size <= 60)
}
