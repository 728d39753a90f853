// Returns who speaks in each scene, by its number. Those before any heading are in scene 0.
pub fn speakers_by_scene(text: Str) -> List<List<Text>> {
  breakdown = break_down(script.parse(text))
  [breakdown.opening] + breakdown.scenes.map(scene => scene.speakers)
}

// Returns the numbers of the scenes in which any of `names` speaks, in order.
pub fn scenes_with(text: Str, names: [Text]) -> List<Int> {
  spoken_in(script.parse(text), names).keys().sorted()
}

test "each scene lists its own speakers, in the order in which they first speak" {
  lines = script.parse(".A\nBOB\n1\n\nANN\n2\n\nBOB\n3\n\n.B\nBANG\n\n.A\nANN\n4")
  expect break_down(lines).scenes == [
    Scene { heading: "A", speakers: ["BOB", "ANN"] },
    Scene { heading: "B", speakers: [] },
    Scene { heading: "A", speakers: ["ANN"] },
  ]
}

test "someone who speaks before the first heading isn't lost" {
  lines = script.parse("ANN (V.O.)\n1\n\n.A")
  expect break_down(lines)
    == Breakdown { opening: ["ANN"], scenes: [Scene { heading: "A", speakers: [] }] }
}

const watch = "@Ann\n1\n.A\nGUARD (1)\n2\n.B\nGUARD\n3\n.C\nANN & BOB\n4\n.D\nANN (O.S.)\n5\n@CY"

test "a name is matched as the list matches names" {
  expect scenes_with(watch, [each("ann", "ANN (V.O.)", " Ann\t")]) == [0, 4]
  expect scenes_with(watch, ["GUARD"]) == [2]
  expect scenes_with(watch, ["guard(1) (O.S.)"]) == [1]
  expect scenes_with(watch, ["ANN & BOB"]) == [3]
  expect scenes_with(watch, ["CY"]) == [4]
}

test "several names find each of their scenes" {
  expect scenes_with(watch, ["CY", "ANN & BOB", "ann", "ANN"]) == [0, 3, 4]
}

test "each name that speaks nowhere is refused, as it was given" {
  expect scenes_with(watch, ["bob", "ANN", "GUARD (2)", "", "A"]) fails SpeakNowhere {
    names: ["bob", "GUARD (2)", "", "A"],
  }

  expect spoken_in([], ["ANN"]) fails SpeakNowhere { names: ["ANN"] }
}
