// An actor's scenes, with --sides.
import server/scenarios { CommandResult }
import /src/main { printed, run }
import ./samples { acts, castle, farm }

with scenarios

test "--sides prints just an actor's scenes, on the whole script's pages" {
  expected = """

                                                              1.

    INT. BARN - DAY

                          ANN
              Who left the gate open?

                                                         CUT TO:
    \u{c}
                                                              3.

    INT. BARN - NIGHT

                          ANN (O.S.)
              Red.
              Orange.
              Yellow.
              Green.
              Blue.
              Violet.

                          BOB
              Go to sleep.
    \u{c}
    WHO SPEAKS IN EACH SCENE

    1. INT. BARN - DAY
         ANN

    3. INT. BARN - NIGHT
         ANN
         BOB

    """
  expect printed("--sides ann --lines 16", farm) == expected
}

test "a speech in sides is continued, and another scene's isn't" {
  expected = """

                                                              1.

    INT. BARN - DAY

                          ANN
              Who left the gate open?

                                                         CUT TO:
    \u{c}
                                                              2.

    INT. BARN - NIGHT

                          ANN (O.S.)
              Red.
              Orange.
              Yellow.
              Green.
                          (MORE)
    \u{c}
                                                              3.

                          ANN (O.S.) (CONT'D)
              Blue.
              Violet.

                          BOB
              Go to sleep.

    """
  expect printed("--sides ANN --lines 19 --only pages", farm) == expected
}

test "--sides may be repeated, and matches names as the list does" {
  expected = """

                                                              1.

    1. EXT. GATE - NIGHT

                          GUARD (1)
              Halt.

    3. INT. KITCHEN - NIGHT

                          COOK
              Soup.

                          GUARD (V.O.) (1)
              Later.

    6. EXT. GARDEN - DAWN

                          Cook
              No leeks.
    \u{c}
    WHO SPEAKS IN EACH SCENE

    1. EXT. GATE - NIGHT
       page 1
         GUARD (1)

    3. INT. KITCHEN - NIGHT
       page 1
         COOK
         GUARD (1)

    6. EXT. GARDEN - DAWN
       page 1
         Cook

    """
  expect printed("--numbered --sides cook --sides 'Guard(1) (O.S.)'", castle) == expected
}

test "the list in sides keeps the whole list's numbers, indent and pages" {
  input = """
    INT. ROOM A

    Dust.

    INT. ROOM B

    ANN
    Here.

    INT. ROOM C

    Dust.

    INT. ROOM D

    Dust.

    INT. ROOM E

    Dust.

    INT. ROOM F

    Dust.

    INT. ROOM G

    Dust.

    INT. ROOM H

    Dust.

    INT. ROOM I

    Dust.

    INT. ROOM J

    ANN
    And here.

    BOB
    At last.


    """
  expected = """
    WHO SPEAKS IN EACH SCENE

     2. INT. ROOM B
        page 1
          ANN

    10. INT. ROOM J
        page 4
          ANN
          BOB

    """
  expect printed("--numbered --sides ANN --lines 12 --only speakers", input) == expected
}

test "a page in sides that's left ending on a name says (END OF SCENE)" {
  input = """
    BLACK SCREEN

    ANN (V.O.)
    Listen.

    @BOB

    INT. BARN - DAY

    A cow.

    INT. LOFT - DAY

    ANN
    Up here.

    EXT. YARD - DAY

    """
  expected = """

                                                              1.

    BLACK SCREEN

                          ANN (V.O.)
              Listen.

                          BOB
                                                  (END OF SCENE)
    \u{c}
                                                              2.

    INT. LOFT - DAY

                          ANN
              Up here.

    """
  expect printed("--sides ANN --lines 14 --only pages", input) == expected
}

test "sides have the page numbers of the script with its breaks" {
  expected = """

                                                              1.

    1. INT. BARN - DAY

                          ANN
              Who left the gate open?

    END OF ACT ONE
    \u{c}
                                                              3.

    3. INT. KITCHEN - NIGHT

                          ANN
              Forty-one. We had forty.
    \u{c}
    WHO SPEAKS IN EACH SCENE

    1. INT. BARN - DAY
       page 1
         ANN

    3. INT. KITCHEN - NIGHT
       page 3
         ANN

    """
  expect printed("--numbered --sides ann", acts) == expected
}

test "a name that speaks nowhere is refused, and nothing is printed" {
  expect run("--sides COOK --sides BUTLER", castle)
    == CommandResult { exit_code: 2, stderr: "screenplay: BUTLER speaks in no scene\n" }
  expect run("--only speakers --sides 'René \"Red\"' --sides ann", "") == CommandResult {
    exit_code: 2,
    stderr: "screenplay: René \"Red\" speaks in no scene\nscreenplay: ann speaks in no scene\n",
  }
}
