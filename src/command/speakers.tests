// The list of speakers, and who's who in it and in sides.
import server/scenarios
import /src/main { printed }

with scenarios

test "the list shows silent scenes, and voices before the first scene" {
  expected = """
    WHO SPEAKS IN EACH SCENE

       (before any scene heading)
         ANN

    1. EXT. ROAD
         (nobody speaks)

    """
  expect printed("--only speakers", "ANN (V.O.)\nListen.\n\nEXT. ROAD") == expected
}

test "the list wraps a long name, and has a silent speaker only if they're forced" {
  input = """
    .THE NAVE

    ANN, BOB, THE VICAR AND ALL OF THE OTHERS WHO ARE IN THE CHOIR (O.S.)
    Amen.

    @McCoy

    BANG
    (far off)

    MCCOY (V.O.)
    What was that?

    """
  expected = """
    WHO SPEAKS IN EACH SCENE

    1. THE NAVE
         ANN, BOB, THE VICAR AND ALL OF THE OTHERS WHO ARE IN
           THE CHOIR
         McCoy

    """
  expect printed("--only speakers", input) == expected
}

test "a number in parentheses is part of a name in the list" {
  input = """
    EXT. GATE - NIGHT

    GUARD (1)
    Halt.

    GUARD (2) (O.S.)
    Who is it?

    GUARD (V.O.) (1)
    Nobody.

    GUARD
    Quiet.

    COP(#3)
    Move along.

    GUARD (2nd floor)
    All clear.

    """
  expected = """
    WHO SPEAKS IN EACH SCENE

    1. EXT. GATE - NIGHT
         GUARD (1)
         GUARD (2)
         GUARD
         COP (#3)

    """
  expect printed("--only speakers", input) == expected
}

test "spaces next to a dot or a # don't make another speaker, and others do" {
  input = """
    INT. GATE

    GUARD#1
    Yes.

    GUARD #1
    Yes.

    GUARD # 1 (V.O.)
    Yes.

    GUARD #2
    Yes.

    GUARD (#1)
    Yes.

    J. J.
    Yes.

    J.J.
    Yes.

    DR LEE
    Yes.

    DR. LEE
    Yes.

    JO ANN
    Yes.

    JOANN
    Yes.

    """
  expected = """
    WHO SPEAKS IN EACH SCENE

    1. INT. GATE
         GUARD#1
         GUARD #2
         GUARD (#1)
         J. J.
         DR LEE
         DR. LEE
         JO ANN
         JOANN

    """
  expect printed("--only speakers", input) == expected
}

test "sides have a scene whose cue lacks the space after a dot" {
  input = """
    INT. WARD

    DR. LEE
    Breathe.

    INT. HALL

    ANN
    Hello?

    INT. LAB

    DR.LEE
    It's bad.

    """
  expected = """

                                                              1.

    INT. WARD

                          DR. LEE
              Breathe.

    INT. LAB

                          DR.LEE
              It's bad.
    \u{c}
    WHO SPEAKS IN EACH SCENE

    1. INT. WARD
         DR. LEE

    3. INT. LAB
         DR.LEE

    """
  expect printed("--sides 'DR. LEE'", input) == expected
}

test "quotes, apostrophes and hyphens of one group don't make another speaker" {
  input = """
    INT. BAR

    AL ‚RED‘
    Yes.

    AL 'RED'
    Yes.

    AL ‛RED’
    Yes.

    AL „RED”
    Yes.

    AL \u{201f}RED”
    Yes.

    AL "RED"
    Yes.

    O\u{2bc}NEIL
    Yes.

    O'NEIL
    Yes.

    ONEIL
    Yes.

    JO-ANN
    Yes.

    JO\u{2011}ANN
    Yes.

    JO\u{2010}ANN
    Yes.

    """
  expected = """
    WHO SPEAKS IN EACH SCENE

    1. INT. BAR
         AL ‚RED‘
         AL „RED”
         O\u{2bc}NEIL
         ONEIL
         JO-ANN

    """
  expect printed("--only speakers", input) == expected
}

test "sides have a scene whose cue has low quotes" {
  input = """
    INT. A

    HANS "BUD" MEIER
    Ja.

    HANS „BUD“ MEIER
    Hallo.

    INT. B

    HANS „BUD“ MEIER
    Nein.

    """
  expected = """

                                                              1.

    INT. A

                          HANS "BUD" MEIER
              Ja.

                          HANS „BUD“ MEIER
              Hallo.

    INT. B

                          HANS „BUD“ MEIER
              Nein.
    \u{c}
    WHO SPEAKS IN EACH SCENE

    1. INT. A
         HANS "BUD" MEIER

    2. INT. B
         HANS „BUD“ MEIER

    """
  expect printed("--sides 'HANS \"BUD\" MEIER'", input) == expected
}
