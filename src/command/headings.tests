// Telling headings and transitions from the lines around them.
import server/scenarios
import /src/main { printed }

with scenarios

test "a heading right below capitals opens a scene" {
  input = """
    ACT ONE
    INT. BARN - DAY

    ANN
    Hello.

    """
  expected = """

                                                              1.

    ACT ONE

    INT. BARN - DAY

                          ANN
              Hello.
    \u{c}
    WHO SPEAKS IN EACH SCENE

    1. INT. BARN - DAY
         ANN

    """
  expect printed("", input) == expected
}

test "headings and transitions need no blank line above them" {
  input = """
    BLACK SCREEN
    FADE IN:

    INT. BARN - DAY

    ANN
    Come outside.
    CUT TO:
    EXT. YARD - DAY
    BOB
    Here I am.
    INT. SHED - DAY
    A rake falls.

    """
  expected = """

                                                              1.

    BLACK SCREEN

    FADE IN:

    INT. BARN - DAY

                          ANN
              Come outside.

                                                         CUT TO:

    EXT. YARD - DAY

                          BOB
              Here I am.

    INT. SHED - DAY

    A rake falls.
    \u{c}
    WHO SPEAKS IN EACH SCENE

    1. INT. BARN - DAY
         ANN

    2. EXT. YARD - DAY
         BOB

    3. INT. SHED - DAY
         (nobody speaks)

    """
  expect printed("", input) == expected
}

test "a line that looks like a heading or a transition is spoken if it's marked" {
  input = """
    INT. OFFICE - DAY

    ANN
    (reading)
    ~INT. BARN. Night.
    ~CUT TO:
    INTERESTING start.
    Ext. 204 wants you.

    SILENCE
    (a long one)
    EXT. ROOF - DAY

    Wind.

    """
  expected = """

                                                              1.

    INT. OFFICE - DAY

                          ANN
                    (reading)
              INT. BARN. Night.
              CUT TO:
              INTERESTING start.
              Ext. 204 wants you.

    SILENCE
    (a long one)

    EXT. ROOF - DAY

    Wind.
    \u{c}
    WHO SPEAKS IN EACH SCENE

    1. INT. OFFICE - DAY
         ANN

    2. EXT. ROOF - DAY
         (nobody speaks)

    """
  expect printed("", input) == expected
}

test "a dot forces a heading that begins with a digit" {
  input = """
    .221B BAKER STREET

    ANN
    .45 ACP

    .22 shells litter the floor.

    ! .38 SPECIAL

    .10 YEARS LATER
    The room is empty.

    .1984

    BOB
    Anyone home?

    """
  expected = """

                                                              1.

    221B BAKER STREET

                          ANN
              .45 ACP

    .22 shells litter the floor.

    .38 SPECIAL

    10 YEARS LATER

    The room is empty.

    1984

                          BOB
              Anyone home?
    \u{c}
    WHO SPEAKS IN EACH SCENE

    1. 221B BAKER STREET
         ANN

    2. 10 YEARS LATER
         (nobody speaks)

    3. 1984
         BOB

    """
  expect printed("", input) == expected
}
