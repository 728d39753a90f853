// Starting a new page with a break, which is typed as ===.
import server/scenarios
import /src/main { printed }
import ./samples { acts }

with scenarios

test "a break starts a new page, and the numbers go on" {
  expected = """

                                                              1.

    INT. BARN - DAY

                          ANN
              Who left the gate open?

    END OF ACT ONE
    \u{c}
                                                              2.

    EXT. ROAD - DAY

    Sheep, as far as the bend.

                          BOB
              Not me.
    \u{c}
                                                              3.

    INT. KITCHEN - NIGHT

                          ANN
              Forty-one. We had forty.
    \u{c}
    WHO SPEAKS IN EACH SCENE

    1. INT. BARN - DAY
         ANN

    2. EXT. ROAD - DAY
         BOB

    3. INT. KITCHEN - NIGHT
         ANN

    """
  expect printed("", acts) == expected
}

test "a break needs no blank lines around it" {
  input = """
    INT. BARN - DAY

    ANN
    Run.
    ===
    BOB
    Where to?

    The roof falls.
    ===
    .10 YEARS LATER

    Nettles.

    """
  expected = """

                                                              1.

    INT. BARN - DAY

                          ANN
              Run.
    \u{c}
                                                              2.

                          BOB
              Where to?

    The roof falls.
    \u{c}
                                                              3.

    10 YEARS LATER

    Nettles.
    \u{c}
    WHO SPEAKS IN EACH SCENE

    1. INT. BARN - DAY
         ANN
         BOB

    2. 10 YEARS LATER
         (nobody speaks)

    """
  expect printed("", input) == expected
}

test "a scene goes on over a break" {
  input = """
    INT. BARN - DAY

    ANN
    Wait here.

    ===

    An hour goes by.

    BOB
    Ann?

    ===

    EXT. ROAD - DAY

    Dust.

    """
  expected = """
    WHO SPEAKS IN EACH SCENE

    1. INT. BARN - DAY
       pages 1-2
         ANN
         BOB

    2. EXT. ROAD - DAY
       page 3
         (nobody speaks)

    """
  expect printed("--numbered --only speakers", input) == expected
}

test "breaks at either end do nothing, and several count as one" {
  input = "===\n\nThe barn burns.\n\n===\n\n  ======  \n===\n\nAshes.\n\n===\n"
  expected = """

                                                              1.

    The barn burns.
    \u{c}
                                                              2.

    Ashes.

    """
  expect printed("--only pages", input) == expected
}

test "a break where the page would end anyway adds no page" {
  input = "One.\n\nTwo.\n\nThree.\nFour.\n\n===\n\nFive.\n\nSix.\n\nSeven.\n\nEight.\n\n===\n\nFADE IN:\n\nNine.\n"
  expected = """

                                                              1.

    One.

    Two.

    Three.
    Four.
    \u{c}
                                                              2.

    Five.

    Six.

    Seven.
    \u{c}
                                                              3.

    Eight.
    \u{c}
                                                              4.

    FADE IN:

    Nine.

    """
  expect printed("--lines 6 --only pages", input) == expected
}

test "a script with nothing but breaks is empty" { expect printed("", "===\n\n====\n") == "" }

test "what only looks like a break, or is marked, is printed" {
  input = """
    The sign reads:
    ==
    = = =
    === KEEP OUT ===
    !===

    ANN
    It just says
    ~===
    and nothing else.

    """
  expected = """

                                                              1.

    The sign reads:
    ==
    = = =
    === KEEP OUT ===
    ===

                          ANN
              It just says
              ===
              and nothing else.

    """
  expect printed("--only pages", input) == expected
}
