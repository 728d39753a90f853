// The example at the top of README.md.
import server/scenarios
import /src/main { printed }

with scenarios

const readme: Str = embed "../../README.md"

test "README.md's first script prints just what it shows" {
  [_, script, _, commands, _, output, ..] =
    readme.split_text("```\n").list() else panic("README.md has no example")
  expect commands.ends_with("\ntmp/screenplay barn.txt\n")
  expect printed("barn.txt", files: [("barn.txt", script)]) == output
}
