// These tests run the real main on a simulated machine.
import server/scenarios { CommandResult, run_command, start_command }

with scenarios

const barn = """
  INT. BARN - DAY

  ANN
  (softly)
  You said that you'd fix that roof before the autumn, and then you said it would be before the first snow, and now look at it.

  Bob shrugs.
  """

const barn_file: [(Str, [u8])] = [("barn.txt", barn)]

const barn_pages = """

                                                            1.

  INT. BARN - DAY

                        ANN
                  (softly)
            You said that you'd fix that roof
            before the autumn, and then you
                        (MORE)
  \u{c}
                                                            2.

                        ANN (CONT'D)
            said it would be before the first
            snow, and now look at it.

  Bob shrugs.

  """

const barn_speakers = """
  WHO SPEAKS IN EACH SCENE

  1. INT. BARN - DAY
       ANN

  """

// Runs the command once, on a new machine that has just `files`.
pub fn run(arguments: Str, input: Str = "", files: [(Str, [u8])] = []) -> CommandResult {
  var outcome: CommandResult? = none
  scenarios.run(main, autostart: false, files: files, () => {
    outcome = run_command(arguments, input)
  })

  outcome else panic("the command wasn't run")
}

// Returns what the command prints. It has to succeed, with nothing on standard error.
pub fn printed(arguments: Str, input: Str = "", files: [(Str, [u8])] = []) -> Text {
  outcome = run(arguments, input, files)
  expect (outcome.exit_code, outcome.stderr) == (0, "")
  outcome.stdout
}

test "prints pages from a file or from standard input" {
  expect printed("--only pages --lines 7 barn.txt", files: barn_file) == barn_pages
  expect printed("--only pages --lines 7", barn) == barn_pages
  expect printed("--only pages --lines 7 -", barn) == barn_pages
}

test "the list of speakers follows the pages on a new sheet, or comes alone" {
  expect printed("--lines 7 barn.txt", files: barn_file) == barn_pages + "\u{c}\n" + barn_speakers
  expect printed("--only speakers barn.txt", files: barn_file) == barn_speakers
}

test "the list shows silent scenes, and voices before the first scene" {
  expected = """
    WHO SPEAKS IN EACH SCENE

       (before any scene heading)
         ANN

    1. EXT. ROAD
         (nobody speaks)

    """
  expect printed("--only speakers", "ANN (V.O.)\nListen.\n\nEXT. ROAD") == expected
}

test "an empty screenplay prints nothing" { expect printed("", "\n \n") == "" }

test "a missing file is refused" {
  name = each("x", "missing.txt")
  expect run(name)
    == CommandResult { exit_code: 2, stderr: "screenplay: \"{name}\": no such file or folder\n" }
}

test "a page that's too short is refused" {
  refusal = CommandResult {
    exit_code: 2,
    stderr: "screenplay: --lines must be at least 6 (see --help)\n",
  }

  expect run("--lines 5 barn.txt", files: barn_file) == refusal
  expect run("--lines 5", "Rain.\n") == refusal
}

test "a file that isn't UTF-8 is refused" {
  latin1: List<u8> = ['A', '\n', 0xe9]
  expect run("latin1.txt", files: [("latin1.txt", latin1)]) == CommandResult {
    exit_code: 1,
    stderr: "screenplay: line 2 isn't UTF-8. Save the file as UTF-8 text.\n",
  }
}

test "a reader that goes away ends the tool with 141" {
  scenarios.run(main, autostart: false, files: barn_file, () => {
    process = start_command("barn.txt")
    process.close_output()
    expect process.wait_for_exit(1m) == 141
  })
}

test "a heading right below capitals opens a scene" {
  input = """
    ACT ONE
    INT. BARN - DAY

    ANN
    Hello.

    """
  expected = """

                                                              1.

    ACT ONE

    INT. BARN - DAY

                          ANN
              Hello.
    \u{c}
    WHO SPEAKS IN EACH SCENE

    1. INT. BARN - DAY
         ANN

    """
  expect printed("", input) == expected
}

test "headings and transitions need no blank line above them" {
  input = """
    BLACK SCREEN
    FADE IN:

    INT. BARN - DAY

    ANN
    Come outside.
    CUT TO:
    EXT. YARD - DAY
    BOB
    Here I am.
    INT. SHED - DAY
    A rake falls.

    """
  expected = """

                                                              1.

    BLACK SCREEN

    FADE IN:

    INT. BARN - DAY

                          ANN
              Come outside.

                                                         CUT TO:

    EXT. YARD - DAY

                          BOB
              Here I am.

    INT. SHED - DAY

    A rake falls.
    \u{c}
    WHO SPEAKS IN EACH SCENE

    1. INT. BARN - DAY
         ANN

    2. EXT. YARD - DAY
         BOB

    3. INT. SHED - DAY
         (nobody speaks)

    """
  expect printed("", input) == expected
}

test "a line that looks like a heading or a transition is spoken if it's marked" {
  input = """
    INT. OFFICE - DAY

    ANN
    (reading)
    ~INT. BARN. Night.
    ~CUT TO:
    INTERESTING start.
    Ext. 204 wants you.

    SILENCE
    (a long one)
    EXT. ROOF - DAY

    Wind.

    """
  expected = """

                                                              1.

    INT. OFFICE - DAY

                          ANN
                    (reading)
              INT. BARN. Night.
              CUT TO:
              INTERESTING start.
              Ext. 204 wants you.

    SILENCE
    (a long one)

    EXT. ROOF - DAY

    Wind.
    \u{c}
    WHO SPEAKS IN EACH SCENE

    1. INT. OFFICE - DAY
         ANN

    2. EXT. ROOF - DAY
         (nobody speaks)

    """
  expect printed("", input) == expected
}

test "a dot forces a heading that begins with a digit" {
  input = """
    .221B BAKER STREET

    ANN
    .45 ACP

    .22 shells litter the floor.

    ! .38 SPECIAL

    .10 YEARS LATER
    The room is empty.

    .1984

    BOB
    Anyone home?

    """
  expected = """

                                                              1.

    221B BAKER STREET

                          ANN
              .45 ACP

    .22 shells litter the floor.

    .38 SPECIAL

    10 YEARS LATER

    The room is empty.

    1984

                          BOB
              Anyone home?
    \u{c}
    WHO SPEAKS IN EACH SCENE

    1. 221B BAKER STREET
         ANN

    2. 10 YEARS LATER
         (nobody speaks)

    3. 1984
         BOB

    """
  expect printed("", input) == expected
}

test "a number in parentheses is part of a name in the list" {
  input = """
    EXT. GATE - NIGHT

    GUARD (1)
    Halt.

    GUARD (2) (O.S.)
    Who is it?

    GUARD (V.O.) (1)
    Nobody.

    GUARD
    Quiet.

    COP(#3)
    Move along.

    GUARD (2nd floor)
    All clear.

    """
  expected = """
    WHO SPEAKS IN EACH SCENE

    1. EXT. GATE - NIGHT
         GUARD (1)
         GUARD (2)
         GUARD
         COP (#3)

    """
  expect printed("--only speakers", input) == expected
}

test "sides have a scene whose cue lacks the space after a dot" {
  input = """
    INT. WARD

    DR. LEE
    Breathe.

    INT. HALL

    ANN
    Hello?

    INT. LAB

    DR.LEE
    It's bad.

    """
  expected = """

                                                              1.

    INT. WARD

                          DR. LEE
              Breathe.

    INT. LAB

                          DR.LEE
              It's bad.
    \u{c}
    WHO SPEAKS IN EACH SCENE

    1. INT. WARD
         DR. LEE

    3. INT. LAB
         DR.LEE

    """
  expect printed("--sides 'DR. LEE'", input) == expected
}

test "spaces next to a dot or a # don't make another speaker, and others do" {
  input = """
    INT. GATE

    GUARD#1
    Yes.

    GUARD #1
    Yes.

    GUARD # 1 (V.O.)
    Yes.

    GUARD #2
    Yes.

    GUARD (#1)
    Yes.

    J. J.
    Yes.

    J.J.
    Yes.

    DR LEE
    Yes.

    DR. LEE
    Yes.

    JO ANN
    Yes.

    JOANN
    Yes.

    """
  expected = """
    WHO SPEAKS IN EACH SCENE

    1. INT. GATE
         GUARD#1
         GUARD #2
         GUARD (#1)
         J. J.
         DR LEE
         DR. LEE
         JO ANN
         JOANN

    """
  expect printed("--only speakers", input) == expected
}

test "sides have a scene whose cue has low quotes" {
  input = """
    INT. A

    HANS "BUD" MEIER
    Ja.

    HANS „BUD“ MEIER
    Hallo.

    INT. B

    HANS „BUD“ MEIER
    Nein.

    """
  expected = """

                                                              1.

    INT. A

                          HANS "BUD" MEIER
              Ja.

                          HANS „BUD“ MEIER
              Hallo.

    INT. B

                          HANS „BUD“ MEIER
              Nein.
    \u{c}
    WHO SPEAKS IN EACH SCENE

    1. INT. A
         HANS "BUD" MEIER

    2. INT. B
         HANS „BUD“ MEIER

    """
  expect printed("--sides 'HANS \"BUD\" MEIER'", input) == expected
}

test "quotes, apostrophes and hyphens of one group don't make another speaker" {
  input = """
    INT. BAR

    AL ‚RED‘
    Yes.

    AL 'RED'
    Yes.

    AL ‛RED’
    Yes.

    AL „RED”
    Yes.

    AL \u{201f}RED”
    Yes.

    AL "RED"
    Yes.

    O\u{2bc}NEIL
    Yes.

    O'NEIL
    Yes.

    ONEIL
    Yes.

    JO-ANN
    Yes.

    JO\u{2011}ANN
    Yes.

    JO\u{2010}ANN
    Yes.

    """
  expected = """
    WHO SPEAKS IN EACH SCENE

    1. INT. BAR
         AL ‚RED‘
         AL „RED”
         O\u{2bc}NEIL
         ONEIL
         JO-ANN

    """
  expect printed("--only speakers", input) == expected
}

test "a sentence with other kinds of space is cut after one of them" {
  input = """
    ANN
    I\u{a0}never\u{a0}wanted\u{a0}any\u{a0}of\u{a0}this\u{a0}to\u{a0}happen,\u{a0}Robert.

    BOB
    I\u{2003}never\u{2003}wanted\u{2003}any\u{2003}of\u{2003}this\u{2003}to\u{2003}happen,\u{2003}Robert.

    ANN
    Then you should have spoken to Mr.\u{a0}Lee.

    """
  expected = """

                                                              1.

                          ANN
              I\u{a0}never\u{a0}wanted\u{a0}any\u{a0}of\u{a0}this\u{a0}to\u{a0}
              happen,\u{a0}Robert.

                          BOB
              I\u{2003}never\u{2003}wanted\u{2003}any\u{2003}of\u{2003}this\u{2003}to\u{2003}
              happen,\u{2003}Robert.

                          ANN
              Then you should have spoken to
              Mr.\u{a0}Lee.

    """
  expect printed("--only pages", input) == expected
}

test "a run that's too wide is cut after its last dash that serves" {
  input = """
    ANN
    Wait—listen—please—Robert—nobody—understands. Go.

    BOB
    My great-great-great-great-great-grandmother knew.

    ANN
    You were never quite so very well-known.

    BOB
    —Noooooooooooooooooooooooooooooooooooooooo!

    """
  expected = """

                                                              1.

                          ANN
              Wait—listen—please—Robert—nobody—
              understands. Go.

                          BOB
              My
              great-great-great-great-great-
              grandmother knew.

                          ANN
              You were never quite so very
              well-known.

                          BOB
              —Nooooooooooooooooooooooooooooooooo
              ooooooo!

    """
  expect printed("--only pages", input) == expected
}

test "a file's byte order mark, line endings and control characters don't reach the page" {
  typed = "\u{feff}INT. BARN\r\n\r\n\tANN\r\nOne\ttwo.\u{1b}\rThree.\r\n"
  expected = """

                                                              1.

    INT. BARN

                          ANN
              One two.\u{fffd}
              Three.
    \u{c}
    WHO SPEAKS IN EACH SCENE

    1. INT. BARN
         ANN

    """
  expect printed("barn.txt", files: [("barn.txt", typed)]) == expected
}

test "the list wraps a long name, and has a silent speaker only if they're forced" {
  input = """
    .THE NAVE

    ANN, BOB, THE VICAR AND ALL OF THE OTHERS WHO ARE IN THE CHOIR (O.S.)
    Amen.

    @McCoy

    BANG
    (far off)

    MCCOY (V.O.)
    What was that?

    """
  expected = """
    WHO SPEAKS IN EACH SCENE

    1. THE NAVE
         ANN, BOB, THE VICAR AND ALL OF THE OTHERS WHO ARE IN
           THE CHOIR
         McCoy

    """
  expect printed("--only speakers", input) == expected
}

test "a wide character takes two columns" {
  input = """
    @小明
    你好世界你好世界你好世界你好世界你好世界

    """
  expected = """

                                                              1.

                          小明
              你好世界你好世界你好世界你好世界你
              好世界

    """
  expect printed("--only pages", input) == expected
}
