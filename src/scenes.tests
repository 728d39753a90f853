test "each scene lists its own speakers, in the order in which they first speak" {
  lines = script.parse(".A\nBOB\n1\n\nANN\n2\n\nBOB\n3\n\n.B\nBANG\n\n.A\nANN\n4")
  expect break_down(lines).scenes == [
    Scene { heading: "A", speakers: ["BOB", "ANN"] },
    Scene { heading: "B", speakers: [] },
    Scene { heading: "A", speakers: ["ANN"] },
  ]
}

test "someone who speaks before the first heading isn't lost" {
  lines = script.parse("ANN (V.O.)\n1\n\n.A")
  expect break_down(lines)
    == Breakdown { opening: ["ANN"], scenes: [Scene { heading: "A", speakers: [] }] }
}

const watch = "@Ann\n1\n.A\nGUARD (1)\n2\n.B\nGUARD\n3\n.C\nANN & BOB\n4\n.D\nANN (O.S.)\n5\n@CY"

fn scenes_with(names: [Text]) -> List<Int> { spoken_in(script.parse(watch), names).keys().sorted() }

test "a name is matched as the list matches names" {
  expect scenes_with([each("ann", "ANN (V.O.)", " Ann\t")]) == [0, 4]
  expect scenes_with(["GUARD"]) == [2]
  expect scenes_with(["guard(1) (O.S.)"]) == [1]
  expect scenes_with(["ANN & BOB"]) == [3]
  expect scenes_with(["CY"]) == [4]
}

test "several names find each of their scenes" {
  expect scenes_with(["CY", "ANN & BOB", "ann", "ANN"]) == [0, 3, 4]
}

test "each name that speaks nowhere is refused, as it was given" {
  expect scenes_with(["bob", "ANN", "GUARD (2)", "", "A"]) fails SpeakNowhere {
    names: ["bob", "GUARD (2)", "", "A"],
  }

  expect spoken_in([], ["ANN"]) fails SpeakNowhere { names: ["ANN"] }
}
