// Scene numbers on the pages and page numbers in the list, with --numbered.
import server/scenarios
import /src/main { printed }
import ./samples { farm }

with scenarios

test "--numbered numbers the headings, and gives each entry its page" {
  input = """
    NARRATOR (V.O.)
    It began with a cow.

    INT. BARN - DAY

    ANN
    Hello.

    EXT. THE LONG ROAD FROM THE FARM DOWN TO THE HARBOUR - NIGHT

    Rain.

    .1984

    BOB
    Anyone home?

    """
  expected = """

                                                              1.

                          NARRATOR (V.O.)
              It began with a cow.

    1. INT. BARN - DAY

                          ANN
              Hello.

    2. EXT. THE LONG ROAD FROM THE FARM DOWN TO THE HARBOUR -
       NIGHT

    Rain.

    3. 1984

                          BOB
              Anyone home?
    \u{c}
    WHO SPEAKS IN EACH SCENE

       (before any scene heading)
       page 1
         NARRATOR

    1. INT. BARN - DAY
       page 1
         ANN

    2. EXT. THE LONG ROAD FROM THE FARM DOWN TO THE HARBOUR -
       NIGHT
       page 1
         (nobody speaks)

    3. 1984
       page 1
         BOB

    """
  expect printed("--numbered", input) == expected
}

test "a scene that runs over has its first and last pages in the list" {
  expected = """

                                                              1.

    FADE IN:

    1. INT. BARN - DAY

                          ANN
              Who left the gate open?

                                                         CUT TO:

    2. EXT. YARD - DAY

                          BOB
              One.
              Two.
              Three.
                          (MORE)
    \u{c}
                                                              2.

                          BOB (CONT'D)
              Four.
              Five.
              Six.
              Seven.
              Eight.
              Nine.
              Ten.
              Eleven.
              Twelve.
              Thirteen.
              Fourteen.
              Fifteen.
    \u{c}
                                                              3.

    3. INT. BARN - NIGHT

                          ANN (O.S.)
              Red.
              Orange.
              Yellow.
              Green.
              Blue.
              Violet.

                          BOB
              Go to sleep.
    \u{c}
    WHO SPEAKS IN EACH SCENE

    1. INT. BARN - DAY
       page 1
         ANN

    2. EXT. YARD - DAY
       pages 1-2
         BOB

    3. INT. BARN - NIGHT
       page 3
         ANN
         BOB

    """
  expect printed("--numbered --lines 16", farm) == expected
}
