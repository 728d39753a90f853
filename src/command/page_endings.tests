// Where a page ends, its closing line, and the name that's repeated above the rest of a speech.
import server/scenarios
import /src/main { printed }

with scenarios

test "a page ends early to keep a direction with its dialogue" {
  input = """
    ANN
    One.
    Two.
    Three.
    Four.
    (without looking up from her book)
    Five.
    ^softly
    Six.

    >FADE INTO BLACK

    """
  expected = """

                                                              1.

                          ANN
              One.
              Two.
              Three.
              Four.
                          (MORE)
    \u{c}
                                                              2.

                          ANN (CONT'D)
                    (without looking up from
                     her book)
              Five.
                    softly
              Six.

                                                 FADE INTO BLACK

    """
  expect printed("--lines 8 --only pages", input) == expected
}

test "a speech that a heading ends isn't continued on the next page" {
  input = """
    ANN
    One.
    Two.
    Three.
    Four.
    INT. BARN - DAY
    A cow.

    """
  expected = """

                                                              1.

                          ANN
              One.
              Two.
              Three.
              Four.
    \u{c}
                                                              2.

    INT. BARN - DAY

    A cow.

    """
  expect printed("--lines 6 --only pages", input) == expected
}

test "a heading or a name above a break, or at the end, gets a closing line" {
  input = """
    Rain.

    INT. BARN
    ===
    A cow.

    @ANN
    ===
    ~Hello.

    EXT. YARD

    """
  expected = """

                                                              1.

    Rain.

    INT. BARN
                                                     (CONTINUED)
    \u{c}
                                                              2.

    A cow.

                          ANN
                          (MORE)
    \u{c}
                                                              3.

                          ANN (CONT'D)
              Hello.

    EXT. YARD
                                                 (END OF SCRIPT)

    """
  expect printed("--only pages", input) == expected
}

test "a name with CONT'D among its extensions doesn't get another" {
  input = """
    ANN (CONT'D, V.O.)
    One.
    Two.
    Three.
    Four.
    Five.
    Six.

    """
  expected = """

                                                              1.

                          ANN (CONT'D, V.O.)
              One.
              Two.
              Three.
              Four.
                          (MORE)
    \u{c}
                                                              2.

                          ANN (CONT'D, V.O.)
              Five.
              Six.

    """
  expect printed("--lines 6 --only pages", input) == expected
}

test "a name with CONT'D in small letters and another apostrophe doesn't get a second" {
  input = """
    ANN (cont‘d)
    One.
    ===
    ~Two.

    BOB (V.O.)
    Three.
    ===
    ~Four.

    """
  expected = """

                                                              1.

                          ANN (cont‘d)
              One.
                          (MORE)
    \u{c}
                                                              2.

                          ANN (cont‘d)
              Two.

                          BOB (V.O.)
              Three.
                          (MORE)
    \u{c}
                                                              3.

                          BOB (V.O.) (CONT'D)
              Four.

    """
  expect printed("--only pages", input) == expected
}

test "a repeated name that would take over half the page is cut short, even inside a word" {
  input = """
    ALL THE GOOD PEOPLE OF BARTHOLOMEW STREET, THE CHOIR, THE BELL RINGERS AND THE VERGER'S THREE ELDERLY AUNTS
    Amen.
    Amen.
    Amen.
    Amen.

    """
  expected = """

                                                              1.

                          ALL THE GOOD PEOPLE OF BARTHOLOMEW
                          STREET, THE CHOIR, THE BELL RINGERS
                          AND THE VERGER'S THREE ELDERLY AUNTS
              Amen.
              Amen.
                          (MORE)
    \u{c}
                                                              2.

                          ALL THE GOOD PEOPLE OF BAR... (CONT'D)
              Amen.
              Amen.

    """
  expect printed("--lines 6 --only pages", input) == expected
}
