// These tests run the real main on a simulated machine.
import server/scenarios { CommandResult, run_command, start_command }
import ./command/samples { acts }

with scenarios

const barn = """
  INT. BARN - DAY

  ANN
  (softly)
  You said that you'd fix that roof before the autumn, and then you said it would be before the first snow, and now look at it.

  Bob shrugs.
  """

const barn_file: [(Str, [u8])] = [("barn.txt", barn)]

const barn_pages = """

                                                            1.

  INT. BARN - DAY

                        ANN
                  (softly)
            You said that you'd fix that roof
            before the autumn, and then you
                        (MORE)
  \u{c}
                                                            2.

                        ANN (CONT'D)
            said it would be before the first
            snow, and now look at it.

  Bob shrugs.

  """

const barn_speakers = """
  WHO SPEAKS IN EACH SCENE

  1. INT. BARN - DAY
       ANN

  """

// Runs the command once, on a new machine that has just `files`.
pub fn run(arguments: Str, input: Str = "", files: [(Str, [u8])] = []) -> CommandResult {
  var outcome: CommandResult? = none
  scenarios.run(main, autostart: false, files: files, () => {
    outcome = run_command(arguments, input)
  })

  outcome else panic("the command wasn't run")
}

// Returns what the command prints. It has to succeed, with nothing on standard error.
pub fn printed(arguments: Str, input: Str = "", files: [(Str, [u8])] = []) -> Text {
  outcome = run(arguments, input, files)
  expect (outcome.exit_code, outcome.stderr) == (0, "")
  outcome.stdout
}

test "prints pages from a file or from standard input" {
  expect printed("--only pages --lines 7 barn.txt", files: barn_file) == barn_pages
  expect printed("--only pages --lines 7", barn) == barn_pages
  expect printed("--only pages --lines 7 -", barn) == barn_pages
}

test "the list of speakers follows the pages on a new sheet, or comes alone" {
  expect printed("--lines 7 barn.txt", files: barn_file) == barn_pages + "\u{c}\n" + barn_speakers
  expect printed("--only speakers barn.txt", files: barn_file) == barn_speakers
}

test "the list shows silent scenes, and voices before the first scene" {
  expected = """
    WHO SPEAKS IN EACH SCENE

       (before any scene heading)
         ANN

    1. EXT. ROAD
         (nobody speaks)

    """
  expect printed("--only speakers", "ANN (V.O.)\nListen.\n\nEXT. ROAD") == expected
}

test "an empty screenplay prints nothing" { expect printed("", "\n \n") == "" }

test "a missing file is refused" {
  name = each("x", "missing.txt")
  expect run(name)
    == CommandResult { exit_code: 2, stderr: "screenplay: \"{name}\": no such file or folder\n" }
}

test "a page that's too short is refused" {
  refusal = CommandResult {
    exit_code: 2,
    stderr: "screenplay: --lines must be at least 6 (see --help)\n",
  }

  expect run("--lines 5 barn.txt", files: barn_file) == refusal
  expect run("--lines 5", "Rain.\n") == refusal
}

test "a file that isn't UTF-8 is refused" {
  latin1: List<u8> = ['A', '\n', 0xe9]
  expect run("latin1.txt", files: [("latin1.txt", latin1)]) == CommandResult {
    exit_code: 1,
    stderr: "screenplay: line 2 isn't UTF-8. Save the file as UTF-8 text.\n",
  }
}

test "a reader that goes away ends the tool with 141" {
  scenarios.run(main, autostart: false, files: barn_file, () => {
    process = start_command("barn.txt")
    process.close_output()
    expect process.wait_for_exit(1m) == 141
  })
}

test "a heading right below capitals opens a scene" {
  input = """
    ACT ONE
    INT. BARN - DAY

    ANN
    Hello.

    """
  expected = """

                                                              1.

    ACT ONE

    INT. BARN - DAY

                          ANN
              Hello.
    \u{c}
    WHO SPEAKS IN EACH SCENE

    1. INT. BARN - DAY
         ANN

    """
  expect printed("", input) == expected
}

test "headings and transitions need no blank line above them" {
  input = """
    BLACK SCREEN
    FADE IN:

    INT. BARN - DAY

    ANN
    Come outside.
    CUT TO:
    EXT. YARD - DAY
    BOB
    Here I am.
    INT. SHED - DAY
    A rake falls.

    """
  expected = """

                                                              1.

    BLACK SCREEN

    FADE IN:

    INT. BARN - DAY

                          ANN
              Come outside.

                                                         CUT TO:

    EXT. YARD - DAY

                          BOB
              Here I am.

    INT. SHED - DAY

    A rake falls.
    \u{c}
    WHO SPEAKS IN EACH SCENE

    1. INT. BARN - DAY
         ANN

    2. EXT. YARD - DAY
         BOB

    3. INT. SHED - DAY
         (nobody speaks)

    """
  expect printed("", input) == expected
}

test "a line that looks like a heading or a transition is spoken if it's marked" {
  input = """
    INT. OFFICE - DAY

    ANN
    (reading)
    ~INT. BARN. Night.
    ~CUT TO:
    INTERESTING start.
    Ext. 204 wants you.

    SILENCE
    (a long one)
    EXT. ROOF - DAY

    Wind.

    """
  expected = """

                                                              1.

    INT. OFFICE - DAY

                          ANN
                    (reading)
              INT. BARN. Night.
              CUT TO:
              INTERESTING start.
              Ext. 204 wants you.

    SILENCE
    (a long one)

    EXT. ROOF - DAY

    Wind.
    \u{c}
    WHO SPEAKS IN EACH SCENE

    1. INT. OFFICE - DAY
         ANN

    2. EXT. ROOF - DAY
         (nobody speaks)

    """
  expect printed("", input) == expected
}

test "a speech that a heading ends isn't continued on the next page" {
  input = """
    ANN
    One.
    Two.
    Three.
    Four.
    INT. BARN - DAY
    A cow.

    """
  expected = """

                                                              1.

                          ANN
              One.
              Two.
              Three.
              Four.
    \u{c}
                                                              2.

    INT. BARN - DAY

    A cow.

    """
  expect printed("--lines 6 --only pages", input) == expected
}

test "a dot forces a heading that begins with a digit" {
  input = """
    .221B BAKER STREET

    ANN
    .45 ACP

    .22 shells litter the floor.

    ! .38 SPECIAL

    .10 YEARS LATER
    The room is empty.

    .1984

    BOB
    Anyone home?

    """
  expected = """

                                                              1.

    221B BAKER STREET

                          ANN
              .45 ACP

    .22 shells litter the floor.

    .38 SPECIAL

    10 YEARS LATER

    The room is empty.

    1984

                          BOB
              Anyone home?
    \u{c}
    WHO SPEAKS IN EACH SCENE

    1. 221B BAKER STREET
         ANN

    2. 10 YEARS LATER
         (nobody speaks)

    3. 1984
         BOB

    """
  expect printed("", input) == expected
}

test "a number in parentheses is part of a name in the list" {
  input = """
    EXT. GATE - NIGHT

    GUARD (1)
    Halt.

    GUARD (2) (O.S.)
    Who is it?

    GUARD (V.O.) (1)
    Nobody.

    GUARD
    Quiet.

    COP(#3)
    Move along.

    GUARD (2nd floor)
    All clear.

    """
  expected = """
    WHO SPEAKS IN EACH SCENE

    1. EXT. GATE - NIGHT
         GUARD (1)
         GUARD (2)
         GUARD
         COP (#3)

    """
  expect printed("--only speakers", input) == expected
}

test "a break starts a new page, and the numbers go on" {
  expected = """

                                                              1.

    INT. BARN - DAY

                          ANN
              Who left the gate open?

    END OF ACT ONE
    \u{c}
                                                              2.

    EXT. ROAD - DAY

    Sheep, as far as the bend.

                          BOB
              Not me.
    \u{c}
                                                              3.

    INT. KITCHEN - NIGHT

                          ANN
              Forty-one. We had forty.
    \u{c}
    WHO SPEAKS IN EACH SCENE

    1. INT. BARN - DAY
         ANN

    2. EXT. ROAD - DAY
         BOB

    3. INT. KITCHEN - NIGHT
         ANN

    """
  expect printed("", acts) == expected
}

test "breaks at either end do nothing, and several count as one" {
  input = "===\n\nThe barn burns.\n\n===\n\n  ======  \n===\n\nAshes.\n\n===\n"
  expected = """

                                                              1.

    The barn burns.
    \u{c}
                                                              2.

    Ashes.

    """
  expect printed("--only pages", input) == expected
}

test "a break needs no blank lines around it" {
  input = """
    INT. BARN - DAY

    ANN
    Run.
    ===
    BOB
    Where to?

    The roof falls.
    ===
    .10 YEARS LATER

    Nettles.

    """
  expected = """

                                                              1.

    INT. BARN - DAY

                          ANN
              Run.
    \u{c}
                                                              2.

                          BOB
              Where to?

    The roof falls.
    \u{c}
                                                              3.

    10 YEARS LATER

    Nettles.
    \u{c}
    WHO SPEAKS IN EACH SCENE

    1. INT. BARN - DAY
         ANN
         BOB

    2. 10 YEARS LATER
         (nobody speaks)

    """
  expect printed("", input) == expected
}

test "what only looks like a break, or is marked, is printed" {
  input = """
    The sign reads:
    ==
    = = =
    === KEEP OUT ===
    !===

    ANN
    It just says
    ~===
    and nothing else.

    """
  expected = """

                                                              1.

    The sign reads:
    ==
    = = =
    === KEEP OUT ===
    ===

                          ANN
              It just says
              ===
              and nothing else.

    """
  expect printed("--only pages", input) == expected
}

test "a break where the page would end anyway adds no page" {
  input = "One.\n\nTwo.\n\nThree.\nFour.\n\n===\n\nFive.\n\nSix.\n\nSeven.\n\nEight.\n\n===\n\nFADE IN:\n\nNine.\n"
  expected = """

                                                              1.

    One.

    Two.

    Three.
    Four.
    \u{c}
                                                              2.

    Five.

    Six.

    Seven.
    \u{c}
                                                              3.

    Eight.
    \u{c}
                                                              4.

    FADE IN:

    Nine.

    """
  expect printed("--lines 6 --only pages", input) == expected
}

test "a scene goes on over a break" {
  input = """
    INT. BARN - DAY

    ANN
    Wait here.

    ===

    An hour goes by.

    BOB
    Ann?

    ===

    EXT. ROAD - DAY

    Dust.

    """
  expected = """
    WHO SPEAKS IN EACH SCENE

    1. INT. BARN - DAY
       pages 1-2
         ANN
         BOB

    2. EXT. ROAD - DAY
       page 3
         (nobody speaks)

    """
  expect printed("--numbered --only speakers", input) == expected
}

test "a script with nothing but breaks is empty" { expect printed("", "===\n\n====\n") == "" }

test "sides have a scene whose cue lacks the space after a dot" {
  input = """
    INT. WARD

    DR. LEE
    Breathe.

    INT. HALL

    ANN
    Hello?

    INT. LAB

    DR.LEE
    It's bad.

    """
  expected = """

                                                              1.

    INT. WARD

                          DR. LEE
              Breathe.

    INT. LAB

                          DR.LEE
              It's bad.
    \u{c}
    WHO SPEAKS IN EACH SCENE

    1. INT. WARD
         DR. LEE

    3. INT. LAB
         DR.LEE

    """
  expect printed("--sides 'DR. LEE'", input) == expected
}

test "spaces next to a dot or a # don't make another speaker, and others do" {
  input = """
    INT. GATE

    GUARD#1
    Yes.

    GUARD #1
    Yes.

    GUARD # 1 (V.O.)
    Yes.

    GUARD #2
    Yes.

    GUARD (#1)
    Yes.

    J. J.
    Yes.

    J.J.
    Yes.

    DR LEE
    Yes.

    DR. LEE
    Yes.

    JO ANN
    Yes.

    JOANN
    Yes.

    """
  expected = """
    WHO SPEAKS IN EACH SCENE

    1. INT. GATE
         GUARD#1
         GUARD #2
         GUARD (#1)
         J. J.
         DR LEE
         DR. LEE
         JO ANN
         JOANN

    """
  expect printed("--only speakers", input) == expected
}

test "sides have a scene whose cue has low quotes" {
  input = """
    INT. A

    HANS "BUD" MEIER
    Ja.

    HANS „BUD“ MEIER
    Hallo.

    INT. B

    HANS „BUD“ MEIER
    Nein.

    """
  expected = """

                                                              1.

    INT. A

                          HANS "BUD" MEIER
              Ja.

                          HANS „BUD“ MEIER
              Hallo.

    INT. B

                          HANS „BUD“ MEIER
              Nein.
    \u{c}
    WHO SPEAKS IN EACH SCENE

    1. INT. A
         HANS "BUD" MEIER

    2. INT. B
         HANS „BUD“ MEIER

    """
  expect printed("--sides 'HANS \"BUD\" MEIER'", input) == expected
}

test "quotes, apostrophes and hyphens of one group don't make another speaker" {
  input = """
    INT. BAR

    AL ‚RED‘
    Yes.

    AL 'RED'
    Yes.

    AL ‛RED’
    Yes.

    AL „RED”
    Yes.

    AL \u{201f}RED”
    Yes.

    AL "RED"
    Yes.

    O\u{2bc}NEIL
    Yes.

    O'NEIL
    Yes.

    ONEIL
    Yes.

    JO-ANN
    Yes.

    JO\u{2011}ANN
    Yes.

    JO\u{2010}ANN
    Yes.

    """
  expected = """
    WHO SPEAKS IN EACH SCENE

    1. INT. BAR
         AL ‚RED‘
         AL „RED”
         O\u{2bc}NEIL
         ONEIL
         JO-ANN

    """
  expect printed("--only speakers", input) == expected
}

test "a sentence with other kinds of space is cut after one of them" {
  input = """
    ANN
    I\u{a0}never\u{a0}wanted\u{a0}any\u{a0}of\u{a0}this\u{a0}to\u{a0}happen,\u{a0}Robert.

    BOB
    I\u{2003}never\u{2003}wanted\u{2003}any\u{2003}of\u{2003}this\u{2003}to\u{2003}happen,\u{2003}Robert.

    ANN
    Then you should have spoken to Mr.\u{a0}Lee.

    """
  expected = """

                                                              1.

                          ANN
              I\u{a0}never\u{a0}wanted\u{a0}any\u{a0}of\u{a0}this\u{a0}to\u{a0}
              happen,\u{a0}Robert.

                          BOB
              I\u{2003}never\u{2003}wanted\u{2003}any\u{2003}of\u{2003}this\u{2003}to\u{2003}
              happen,\u{2003}Robert.

                          ANN
              Then you should have spoken to
              Mr.\u{a0}Lee.

    """
  expect printed("--only pages", input) == expected
}

test "a run that's too wide is cut after its last dash that serves" {
  input = """
    ANN
    Wait—listen—please—Robert—nobody—understands. Go.

    BOB
    My great-great-great-great-great-grandmother knew.

    ANN
    You were never quite so very well-known.

    BOB
    —Noooooooooooooooooooooooooooooooooooooooo!

    """
  expected = """

                                                              1.

                          ANN
              Wait—listen—please—Robert—nobody—
              understands. Go.

                          BOB
              My
              great-great-great-great-great-
              grandmother knew.

                          ANN
              You were never quite so very
              well-known.

                          BOB
              —Nooooooooooooooooooooooooooooooooo
              ooooooo!

    """
  expect printed("--only pages", input) == expected
}

test "a name with CONT'D among its extensions doesn't get another" {
  input = """
    ANN (CONT'D, V.O.)
    One.
    Two.
    Three.
    Four.
    Five.
    Six.

    """
  expected = """

                                                              1.

                          ANN (CONT'D, V.O.)
              One.
              Two.
              Three.
              Four.
                          (MORE)
    \u{c}
                                                              2.

                          ANN (CONT'D, V.O.)
              Five.
              Six.

    """
  expect printed("--lines 6 --only pages", input) == expected
}

test "nor does one whose CONT'D is in small letters, with another apostrophe" {
  input = """
    ANN (cont‘d)
    One.
    ===
    ~Two.

    BOB (V.O.)
    Three.
    ===
    ~Four.

    """
  expected = """

                                                              1.

                          ANN (cont‘d)
              One.
                          (MORE)
    \u{c}
                                                              2.

                          ANN (cont‘d)
              Two.

                          BOB (V.O.)
              Three.
                          (MORE)
    \u{c}
                                                              3.

                          BOB (V.O.) (CONT'D)
              Four.

    """
  expect printed("--only pages", input) == expected
}

test "a repeated name that would take over half the page is cut short, even inside a word" {
  input = """
    ALL THE GOOD PEOPLE OF BARTHOLOMEW STREET, THE CHOIR, THE BELL RINGERS AND THE VERGER'S THREE ELDERLY AUNTS
    Amen.
    Amen.
    Amen.
    Amen.

    """
  expected = """

                                                              1.

                          ALL THE GOOD PEOPLE OF BARTHOLOMEW
                          STREET, THE CHOIR, THE BELL RINGERS
                          AND THE VERGER'S THREE ELDERLY AUNTS
              Amen.
              Amen.
                          (MORE)
    \u{c}
                                                              2.

                          ALL THE GOOD PEOPLE OF BAR... (CONT'D)
              Amen.
              Amen.

    """
  expect printed("--lines 6 --only pages", input) == expected
}

test "a file's byte order mark, line endings and control characters don't reach the page" {
  typed = "\u{feff}INT. BARN\r\n\r\n\tANN\r\nOne\ttwo.\u{1b}\rThree.\r\n"
  expected = """

                                                              1.

    INT. BARN

                          ANN
              One two.\u{fffd}
              Three.
    \u{c}
    WHO SPEAKS IN EACH SCENE

    1. INT. BARN
         ANN

    """
  expect printed("barn.txt", files: [("barn.txt", typed)]) == expected
}

test "a heading or a name above a break, or at the end, gets a closing line" {
  input = """
    Rain.

    INT. BARN
    ===
    A cow.

    @ANN
    ===
    ~Hello.

    EXT. YARD

    """
  expected = """

                                                              1.

    Rain.

    INT. BARN
                                                     (CONTINUED)
    \u{c}
                                                              2.

    A cow.

                          ANN
                          (MORE)
    \u{c}
                                                              3.

                          ANN (CONT'D)
              Hello.

    EXT. YARD
                                                 (END OF SCRIPT)

    """
  expect printed("--only pages", input) == expected
}

test "a page ends early to keep a direction with its dialogue" {
  input = """
    ANN
    One.
    Two.
    Three.
    Four.
    (without looking up from her book)
    Five.
    ^softly
    Six.

    >FADE INTO BLACK

    """
  expected = """

                                                              1.

                          ANN
              One.
              Two.
              Three.
              Four.
                          (MORE)
    \u{c}
                                                              2.

                          ANN (CONT'D)
                    (without looking up from
                     her book)
              Five.
                    softly
              Six.

                                                 FADE INTO BLACK

    """
  expect printed("--lines 8 --only pages", input) == expected
}

test "the list wraps a long name, and has a silent speaker only if they're forced" {
  input = """
    .THE NAVE

    ANN, BOB, THE VICAR AND ALL OF THE OTHERS WHO ARE IN THE CHOIR (O.S.)
    Amen.

    @McCoy

    BANG
    (far off)

    MCCOY (V.O.)
    What was that?

    """
  expected = """
    WHO SPEAKS IN EACH SCENE

    1. THE NAVE
         ANN, BOB, THE VICAR AND ALL OF THE OTHERS WHO ARE IN
           THE CHOIR
         McCoy

    """
  expect printed("--only speakers", input) == expected
}

test "a wide character takes two columns" {
  input = """
    @小明
    你好世界你好世界你好世界你好世界你好世界

    """
  expected = """

                                                              1.

                          小明
              你好世界你好世界你好世界你好世界你
              好世界

    """
  expect printed("--only pages", input) == expected
}
