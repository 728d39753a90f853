// Runs the real main on a simulated machine. The tests here are of its input, its output and its
// exit codes, and command/ has a file of tests for each feature.
import server/scenarios { CommandResult, run_command, start_command }

with scenarios

// Runs the command once, on a new machine that has just `files`.
pub fn run(arguments: Str, input: Str = "", files: [(Str, [u8])] = []) -> CommandResult {
  var outcome: CommandResult? = none
  scenarios.run(main, autostart: false, files: files, () => {
    outcome = run_command(arguments, input)
  })

  outcome else panic("the command wasn't run")
}

// Returns what the command prints. It has to succeed, with nothing on standard error.
pub fn printed(arguments: Str, input: Str = "", files: [(Str, [u8])] = []) -> Text {
  outcome = run(arguments, input, files)
  expect (outcome.exit_code, outcome.stderr) == (0, "")
  outcome.stdout
}

const barn = """
  INT. BARN - DAY

  ANN
  (softly)
  You said that you'd fix that roof before the autumn, and then you said it would be before the first snow, and now look at it.

  Bob shrugs.
  """

const barn_file: [(Str, [u8])] = [("barn.txt", barn)]

const barn_pages = """

                                                            1.

  INT. BARN - DAY

                        ANN
                  (softly)
            You said that you'd fix that roof
            before the autumn, and then you
                        (MORE)
  \u{c}
                                                            2.

                        ANN (CONT'D)
            said it would be before the first
            snow, and now look at it.

  Bob shrugs.

  """

const barn_speakers = """
  WHO SPEAKS IN EACH SCENE

  1. INT. BARN - DAY
       ANN

  """

test "prints pages from a file or from standard input" {
  expect printed("--only pages --lines 7 barn.txt", files: barn_file) == barn_pages
  expect printed("--only pages --lines 7", barn) == barn_pages
  expect printed("--only pages --lines 7 -", barn) == barn_pages
}

test "the list of speakers follows the pages on a new sheet, or comes alone" {
  expect printed("--lines 7 barn.txt", files: barn_file) == barn_pages + "\u{c}\n" + barn_speakers
  expect printed("--only speakers barn.txt", files: barn_file) == barn_speakers
}

test "an empty screenplay prints nothing" { expect printed("", "\n \n") == "" }

test "a file's byte order mark, line endings and control characters don't reach the page" {
  typed = "\u{feff}INT. BARN\r\n\r\n\tANN\r\nOne\ttwo.\u{1b}\rThree.\r\n"
  expected = """

                                                              1.

    INT. BARN

                          ANN
              One two.\u{fffd}
              Three.
    \u{c}
    WHO SPEAKS IN EACH SCENE

    1. INT. BARN
         ANN

    """
  expect printed("barn.txt", files: [("barn.txt", typed)]) == expected
}

test "a missing file is refused" {
  name = each("x", "missing.txt")
  expect run(name)
    == CommandResult { exit_code: 2, stderr: "screenplay: \"{name}\": no such file or folder\n" }
}

test "a page that's too short is refused" {
  refusal = CommandResult {
    exit_code: 2,
    stderr: "screenplay: --lines must be at least 6 (see --help)\n",
  }

  expect run("--lines 5 barn.txt", files: barn_file) == refusal
  expect run("--lines 5", "Rain.\n") == refusal
}

test "a file that isn't UTF-8 is refused" {
  latin1: List<u8> = ['A', '\n', 0xe9]
  expect run("latin1.txt", files: [("latin1.txt", latin1)]) == CommandResult {
    exit_code: 1,
    stderr: "screenplay: line 2 isn't UTF-8. Save the file as UTF-8 text.\n",
  }
}

test "a reader that goes away ends the tool with 141" {
  scenarios.run(main, autostart: false, files: barn_file, () => {
    process = start_command("barn.txt")
    process.close_output()
    expect process.wait_for_exit(1m) == 141
  })
}
