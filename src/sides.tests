// Shows what's left of each page, after its number, if just the scenes in `kept` stay.
fn left(text: Str, kept: [Int], height: pages.Height = 6) -> List<Text> {
  parts = keep_scenes(pages.pages_of(text, height), :sides(Set.of(kept)))
  parts.map(page => "{page.number}: {pages.on_one_line(page)}")
}

test "a page keeps its number, and one with nothing left is dropped" {
  text = ".A\nANN\n1\n2\n.B\nBOB\n3\n4\n.C\nANN\n5"
  expect left(text, [1, 3]) == ["1: A|ANN|1|2", "3: C|ANN|5"]
  expect left(text, [1, 3], 55) == ["1: A|ANN|1|2|C|ANN|5"]
}

test "a repeated name and (MORE) go with their speech" {
  text = ".A\nANN\n{"a\n".repeat(8)}.B\nBOB\n{"b\n".repeat(4)}"
  expect left(text, [1], 10) == ["1: A|ANN|a|a|a|a|a|a|(MORE)", "2: ANN (CONT'D)|a|a"]
  expect left(text, [2], 10) == ["2: B|BOB|b|b|(MORE)", "3: BOB (CONT'D)|b|b"]
}

test "the other footers go with the row above them" {
  expect left("ANN\n1\n.A", [0]) == ["1: ANN|1"]
  expect left("a\n.A\n@ANN", [1]) == ["1: A|ANN|(END OF SCRIPT)"]
  expect left("@ANN\n.A\n@BOB\n.B\nb", [1]) == ["1: A|BOB|(CONTINUED)"]
}

test "(END OF SCENE) closes a page that's left ending on a name, and only there" {
  expect left("@ANN\n.A\na", [0]) == ["1: ANN|(END OF SCENE)"]
  expect left("@ANN\n.A", [0]) == ["1: ANN|(END OF SCENE)"]
  expect left("@ANN\n.A\n@BOB\n.B\nb", [0]) == ["1: ANN|(END OF SCENE)"]
  expect left("@ANN\n.A\na\n.B\nANN\n1", [0, 2], 55) == ["1: ANN|B|ANN|1"]
}

test "a break doesn't end a scene, and one in a scene that's taken out still counts" {
  text = ".A\na\n===\nb\n.B\nc\n===\nd\n.C\ne"
  expect left(text, [1, 3], 55) == ["1: A|a", "2: b", "3: C|e"]
}
