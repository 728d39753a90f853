// These tests run the real main on a simulated machine.
import server/scenarios { CommandResult, run_command, start_command }

const barn = """
  INT. BARN - DAY

  ANN
  (softly)
  You said that you'd fix that roof before the autumn, and then you said it would be before the first snow, and now look at it.

  Bob shrugs.
  """

const barn_pages = """

                                                            1.

  INT. BARN - DAY

                        ANN
                  (softly)
            You said that you'd fix that roof
            before the autumn, and then you
                        (MORE)
  \u{c}
                                                            2.

                        ANN (CONT'D)
            said it would be before the first
            snow, and now look at it.

  Bob shrugs.

  """

const barn_speakers = """
  WHO SPEAKS IN EACH SCENE

  1. INT. BARN - DAY
       ANN

  """

fn with_tool(scene: fn()) {
  scenarios.run(main, autostart: false, files: [("barn.txt", barn)], scene)
}

test "prints pages from a file or from standard input" with scenarios {
  with_tool(() => {
    expect run_command("--only pages --lines 7 barn.txt") == CommandResult { stdout: barn_pages }
    expect run_command("--only pages --lines 7", input: barn)
      == CommandResult { stdout: barn_pages }
    expect run_command("--only pages --lines 7 -", input: barn)
      == CommandResult { stdout: barn_pages }
  })
}

test "the list of speakers follows the pages on a new sheet, or comes alone" with scenarios {
  with_tool(() => {
    expect run_command("--lines 7 barn.txt")
      == CommandResult { stdout: barn_pages + "\u{c}\n" + barn_speakers }
    expect run_command("--only speakers barn.txt") == CommandResult { stdout: barn_speakers }
  })
}

test "the list shows silent scenes, and voices before the first scene" with scenarios {
  expected = """
    WHO SPEAKS IN EACH SCENE

       (before any scene heading)
         ANN

    1. EXT. ROAD
         (nobody speaks)

    """
  with_tool(() => {
    expect run_command("--only speakers", input: "ANN (V.O.)\nListen.\n\nEXT. ROAD")
      == CommandResult { stdout: expected }
  })
}

test "an empty screenplay prints nothing" with scenarios {
  with_tool(() => { expect run_command("", input: "\n \n") == CommandResult {} })
}

test "a missing file or a page that's too short is refused" with scenarios {
  with_tool(() => {
    expect run_command("x")
      == CommandResult { exit_code: 2, stderr: "screenplay: \"x\": no such file or folder\n" }
    expect run_command("--lines 5 barn.txt").exit_code == 2
  })
}

test "a file that isn't UTF-8 is refused" with scenarios {
  with_tool(() => {
    latin1: List<u8> = ['A', '\n', 0xe9]
    scenarios.write_file("latin1.txt", latin1)
    expect run_command("latin1.txt") == CommandResult {
      exit_code: 1,
      stderr: "screenplay: line 2 isn't UTF-8. Save the file as UTF-8 text.\n",
    }
  })
}

test "a reader that goes away ends the tool with 141" with scenarios {
  with_tool(() => {
    process = start_command("barn.txt")
    process.close_output()
    expect process.wait_for_exit(1m) == 141
  })
}

test "a heading right below capitals opens a scene" with scenarios {
  input = """
    ACT ONE
    INT. BARN - DAY

    ANN
    Hello.

    """
  stdout = """

                                                              1.

    ACT ONE

    INT. BARN - DAY

                          ANN
              Hello.
    \u{c}
    WHO SPEAKS IN EACH SCENE

    1. INT. BARN - DAY
         ANN

    """
  with_tool(() => { expect run_command("", input) == CommandResult { stdout } })
}

test "headings and transitions need no blank line above them" with scenarios {
  input = """
    BLACK SCREEN
    FADE IN:

    INT. BARN - DAY

    ANN
    Come outside.
    CUT TO:
    EXT. YARD - DAY
    BOB
    Here I am.
    INT. SHED - DAY
    A rake falls.

    """
  stdout = """

                                                              1.

    BLACK SCREEN

    FADE IN:

    INT. BARN - DAY

                          ANN
              Come outside.

                                                         CUT TO:

    EXT. YARD - DAY

                          BOB
              Here I am.

    INT. SHED - DAY

    A rake falls.
    \u{c}
    WHO SPEAKS IN EACH SCENE

    1. INT. BARN - DAY
         ANN

    2. EXT. YARD - DAY
         BOB

    3. INT. SHED - DAY
         (nobody speaks)

    """
  with_tool(() => { expect run_command("", input) == CommandResult { stdout } })
}

test "a line that looks like a heading or a transition is spoken if it's marked" with scenarios {
  input = """
    INT. OFFICE - DAY

    ANN
    (reading)
    ~INT. BARN. Night.
    ~CUT TO:
    INTERESTING start.
    Ext. 204 wants you.

    SILENCE
    (a long one)
    EXT. ROOF - DAY

    Wind.

    """
  stdout = """

                                                              1.

    INT. OFFICE - DAY

                          ANN
                    (reading)
              INT. BARN. Night.
              CUT TO:
              INTERESTING start.
              Ext. 204 wants you.

    SILENCE
    (a long one)

    EXT. ROOF - DAY

    Wind.
    \u{c}
    WHO SPEAKS IN EACH SCENE

    1. INT. OFFICE - DAY
         ANN

    2. EXT. ROOF - DAY
         (nobody speaks)

    """
  with_tool(() => { expect run_command("", input) == CommandResult { stdout } })
}

test "a speech that a heading ends isn't continued on the next page" with scenarios {
  input = """
    ANN
    One.
    Two.
    Three.
    Four.
    INT. BARN - DAY
    A cow.

    """
  stdout = """

                                                              1.

                          ANN
              One.
              Two.
              Three.
              Four.
    \u{c}
                                                              2.

    INT. BARN - DAY

    A cow.

    """
  with_tool(() => {
    expect run_command("--lines 6 --only pages", input) == CommandResult { stdout }
  })
}

test "a dot forces a heading that begins with a digit" with scenarios {
  input = """
    .221B BAKER STREET

    ANN
    .45 ACP

    .22 shells litter the floor.

    ! .38 SPECIAL

    .10 YEARS LATER
    The room is empty.

    .1984

    BOB
    Anyone home?

    """
  stdout = """

                                                              1.

    221B BAKER STREET

                          ANN
              .45 ACP

    .22 shells litter the floor.

    .38 SPECIAL

    10 YEARS LATER

    The room is empty.

    1984

                          BOB
              Anyone home?
    \u{c}
    WHO SPEAKS IN EACH SCENE

    1. 221B BAKER STREET
         ANN

    2. 10 YEARS LATER
         (nobody speaks)

    3. 1984
         BOB

    """
  with_tool(() => { expect run_command("", input) == CommandResult { stdout } })
}

test "a number in parentheses is part of a name in the list" with scenarios {
  input = """
    EXT. GATE - NIGHT

    GUARD (1)
    Halt.

    GUARD (2) (O.S.)
    Who is it?

    GUARD (V.O.) (1)
    Nobody.

    GUARD
    Quiet.

    COP(#3)
    Move along.

    GUARD (2nd floor)
    All clear.

    """
  stdout = """
    WHO SPEAKS IN EACH SCENE

    1. EXT. GATE - NIGHT
         GUARD (1)
         GUARD (2)
         GUARD
         COP (#3)

    """
  with_tool(() => {
    expect run_command("--only speakers", input) == CommandResult { stdout }
  })
}

test "--numbered numbers the headings, and gives each entry its page" with scenarios {
  input = """
    NARRATOR (V.O.)
    It began with a cow.

    INT. BARN - DAY

    ANN
    Hello.

    EXT. THE LONG ROAD FROM THE FARM DOWN TO THE HARBOUR - NIGHT

    Rain.

    .1984

    BOB
    Anyone home?

    """
  stdout = """

                                                              1.

                          NARRATOR (V.O.)
              It began with a cow.

    1. INT. BARN - DAY

                          ANN
              Hello.

    2. EXT. THE LONG ROAD FROM THE FARM DOWN TO THE HARBOUR -
       NIGHT

    Rain.

    3. 1984

                          BOB
              Anyone home?
    \u{c}
    WHO SPEAKS IN EACH SCENE

       (before any scene heading)
       page 1
         NARRATOR

    1. INT. BARN - DAY
       page 1
         ANN

    2. EXT. THE LONG ROAD FROM THE FARM DOWN TO THE HARBOUR -
       NIGHT
       page 1
         (nobody speaks)

    3. 1984
       page 1
         BOB

    """
  with_tool(() => {
    expect run_command("--numbered", input) == CommandResult { stdout }
  })
}

const farm = """
  FADE IN:

  INT. BARN - DAY

  ANN
  Who left the gate open?

  CUT TO:

  EXT. YARD - DAY

  BOB
  One.
  Two.
  Three.
  Four.
  Five.
  Six.
  Seven.
  Eight.
  Nine.
  Ten.
  Eleven.
  Twelve.
  Thirteen.
  Fourteen.
  Fifteen.

  INT. BARN - NIGHT

  ANN (O.S.)
  Red.
  Orange.
  Yellow.
  Green.
  Blue.
  Violet.

  BOB
  Go to sleep.

  """

test "a scene that runs over has its first and last pages in the list" with scenarios {
  stdout = """

                                                              1.

    FADE IN:

    1. INT. BARN - DAY

                          ANN
              Who left the gate open?

                                                         CUT TO:

    2. EXT. YARD - DAY

                          BOB
              One.
              Two.
              Three.
                          (MORE)
    \u{c}
                                                              2.

                          BOB (CONT'D)
              Four.
              Five.
              Six.
              Seven.
              Eight.
              Nine.
              Ten.
              Eleven.
              Twelve.
              Thirteen.
              Fourteen.
              Fifteen.
    \u{c}
                                                              3.

    3. INT. BARN - NIGHT

                          ANN (O.S.)
              Red.
              Orange.
              Yellow.
              Green.
              Blue.
              Violet.

                          BOB
              Go to sleep.
    \u{c}
    WHO SPEAKS IN EACH SCENE

    1. INT. BARN - DAY
       page 1
         ANN

    2. EXT. YARD - DAY
       pages 1-2
         BOB

    3. INT. BARN - NIGHT
       page 3
         ANN
         BOB

    """
  with_tool(() => {
    expect run_command("--numbered --lines 16", input: farm) == CommandResult { stdout }
  })
}

test "--sides prints just an actor's scenes, on the whole script's pages" with scenarios {
  stdout = """

                                                              1.

    INT. BARN - DAY

                          ANN
              Who left the gate open?

                                                         CUT TO:
    \u{c}
                                                              3.

    INT. BARN - NIGHT

                          ANN (O.S.)
              Red.
              Orange.
              Yellow.
              Green.
              Blue.
              Violet.

                          BOB
              Go to sleep.
    \u{c}
    WHO SPEAKS IN EACH SCENE

    1. INT. BARN - DAY
         ANN

    3. INT. BARN - NIGHT
         ANN
         BOB

    """
  with_tool(() => {
    expect run_command("--sides ann --lines 16", input: farm) == CommandResult { stdout }
  })
}

test "a speech in sides is continued, and another scene's isn't" with scenarios {
  stdout = """

                                                              1.

    INT. BARN - DAY

                          ANN
              Who left the gate open?

                                                         CUT TO:
    \u{c}
                                                              2.

    INT. BARN - NIGHT

                          ANN (O.S.)
              Red.
              Orange.
              Yellow.
              Green.
                          (MORE)
    \u{c}
                                                              3.

                          ANN (O.S.) (CONT'D)
              Blue.
              Violet.

                          BOB
              Go to sleep.

    """
  with_tool(() => {
    expect run_command("--sides ANN --lines 19 --only pages", input: farm)
      == CommandResult { stdout }
  })
}

const castle = """
  EXT. GATE - NIGHT

  GUARD (1)
  Halt.

  INT. TOWER - NIGHT

  GUARD (2)
  Who is it?

  INT. KITCHEN - NIGHT

  COOK
  Soup.

  GUARD (V.O.) (1)
  Later.

  INT. CELL - NIGHT

  GUARD
  Quiet.

  INT. PANTRY - NIGHT

  COOK & GUARD
  Mice!

  EXT. GARDEN - DAWN

  @Cook
  No leeks.

  """

test "--sides may be repeated, and matches names as the list does" with scenarios {
  stdout = """

                                                              1.

    1. EXT. GATE - NIGHT

                          GUARD (1)
              Halt.

    3. INT. KITCHEN - NIGHT

                          COOK
              Soup.

                          GUARD (V.O.) (1)
              Later.

    6. EXT. GARDEN - DAWN

                          Cook
              No leeks.
    \u{c}
    WHO SPEAKS IN EACH SCENE

    1. EXT. GATE - NIGHT
       page 1
         GUARD (1)

    3. INT. KITCHEN - NIGHT
       page 1
         COOK
         GUARD (1)

    6. EXT. GARDEN - DAWN
       page 1
         Cook

    """
  with_tool(() => {
    expect run_command("--numbered --sides cook --sides 'Guard(1) (O.S.)'", input: castle)
      == CommandResult { stdout }
  })
}

test "the list in sides keeps the whole list's numbers, indent and pages" with scenarios {
  input = """
    INT. ROOM A

    Dust.

    INT. ROOM B

    ANN
    Here.

    INT. ROOM C

    Dust.

    INT. ROOM D

    Dust.

    INT. ROOM E

    Dust.

    INT. ROOM F

    Dust.

    INT. ROOM G

    Dust.

    INT. ROOM H

    Dust.

    INT. ROOM I

    Dust.

    INT. ROOM J

    ANN
    And here.

    BOB
    At last.


    """
  stdout = """
    WHO SPEAKS IN EACH SCENE

     2. INT. ROOM B
        page 1
          ANN

    10. INT. ROOM J
        page 4
          ANN
          BOB

    """
  with_tool(() => {
    expect run_command("--numbered --sides ANN --lines 12 --only speakers", input)
      == CommandResult { stdout }
  })
}

test "a page in sides that's left ending on a name says (END OF SCENE)" with scenarios {
  input = """
    BLACK SCREEN

    ANN (V.O.)
    Listen.

    @BOB

    INT. BARN - DAY

    A cow.

    INT. LOFT - DAY

    ANN
    Up here.

    EXT. YARD - DAY

    """
  stdout = """

                                                              1.

    BLACK SCREEN

                          ANN (V.O.)
              Listen.

                          BOB
                                                  (END OF SCENE)
    \u{c}
                                                              2.

    INT. LOFT - DAY

                          ANN
              Up here.

    """
  with_tool(() => {
    expect run_command("--sides ANN --lines 14 --only pages", input) == CommandResult { stdout }
  })
}

test "a name that speaks nowhere is refused, and nothing is printed" with scenarios {
  with_tool(() => {
    expect run_command("--sides COOK --sides BUTLER", input: castle)
      == CommandResult { exit_code: 2, stderr: "screenplay: BUTLER speaks in no scene\n" }
    expect run_command("--only speakers --sides 'René \"Red\"' --sides ann", input: "")
      == CommandResult {
        exit_code: 2,
        stderr: "screenplay: René \"Red\" speaks in no scene\nscreenplay: ann speaks in no scene\n",
      }
  })
}

const acts = """
  INT. BARN - DAY

  ANN
  Who left the gate open?

  END OF ACT ONE

  ===

  EXT. ROAD - DAY

  Sheep, as far as the bend.

  BOB
  Not me.

  ===

  INT. KITCHEN - NIGHT

  ANN
  Forty-one. We had forty.

  """

test "a break starts a new page, and the numbers go on" with scenarios {
  stdout = """

                                                              1.

    INT. BARN - DAY

                          ANN
              Who left the gate open?

    END OF ACT ONE
    \u{c}
                                                              2.

    EXT. ROAD - DAY

    Sheep, as far as the bend.

                          BOB
              Not me.
    \u{c}
                                                              3.

    INT. KITCHEN - NIGHT

                          ANN
              Forty-one. We had forty.
    \u{c}
    WHO SPEAKS IN EACH SCENE

    1. INT. BARN - DAY
         ANN

    2. EXT. ROAD - DAY
         BOB

    3. INT. KITCHEN - NIGHT
         ANN

    """
  with_tool(() => {
    expect run_command("", input: acts) == CommandResult { stdout }
  })
}

test "breaks at either end do nothing, and several count as one" with scenarios {
  input = "===\n\nThe barn burns.\n\n===\n\n  ======  \n===\n\nAshes.\n\n===\n"
  stdout = """

                                                              1.

    The barn burns.
    \u{c}
                                                              2.

    Ashes.

    """
  with_tool(() => {
    expect run_command("--only pages", input) == CommandResult { stdout }
  })
}

test "a break needs no blank lines around it" with scenarios {
  input = """
    INT. BARN - DAY

    ANN
    Run.
    ===
    BOB
    Where to?

    The roof falls.
    ===
    .10 YEARS LATER

    Nettles.

    """
  stdout = """

                                                              1.

    INT. BARN - DAY

                          ANN
              Run.
    \u{c}
                                                              2.

                          BOB
              Where to?

    The roof falls.
    \u{c}
                                                              3.

    10 YEARS LATER

    Nettles.
    \u{c}
    WHO SPEAKS IN EACH SCENE

    1. INT. BARN - DAY
         ANN
         BOB

    2. 10 YEARS LATER
         (nobody speaks)

    """
  with_tool(() => { expect run_command("", input) == CommandResult { stdout } })
}

test "what only looks like a break, or is marked, is printed" with scenarios {
  input = """
    The sign reads:
    ==
    = = =
    === KEEP OUT ===
    !===

    ANN
    It just says
    ~===
    and nothing else.

    """
  stdout = """

                                                              1.

    The sign reads:
    ==
    = = =
    === KEEP OUT ===
    ===

                          ANN
              It just says
              ===
              and nothing else.

    """
  with_tool(() => {
    expect run_command("--only pages", input) == CommandResult { stdout }
  })
}

test "a break where the page would end anyway adds no page" with scenarios {
  input = "One.\n\nTwo.\n\nThree.\nFour.\n\n===\n\nFive.\n\nSix.\n\nSeven.\n\nEight.\n\n===\n\nFADE IN:\n\nNine.\n"
  stdout = """

                                                              1.

    One.

    Two.

    Three.
    Four.
    \u{c}
                                                              2.

    Five.

    Six.

    Seven.
    \u{c}
                                                              3.

    Eight.
    \u{c}
                                                              4.

    FADE IN:

    Nine.

    """
  with_tool(() => {
    expect run_command("--lines 6 --only pages", input) == CommandResult { stdout }
  })
}

test "sides have the page numbers of the script with its breaks" with scenarios {
  stdout = """

                                                              1.

    1. INT. BARN - DAY

                          ANN
              Who left the gate open?

    END OF ACT ONE
    \u{c}
                                                              3.

    3. INT. KITCHEN - NIGHT

                          ANN
              Forty-one. We had forty.
    \u{c}
    WHO SPEAKS IN EACH SCENE

    1. INT. BARN - DAY
       page 1
         ANN

    3. INT. KITCHEN - NIGHT
       page 3
         ANN

    """
  with_tool(() => {
    expect run_command("--numbered --sides ann", input: acts) == CommandResult { stdout }
  })
}

test "a scene goes on over a break" with scenarios {
  input = """
    INT. BARN - DAY

    ANN
    Wait here.

    ===

    An hour goes by.

    BOB
    Ann?

    ===

    EXT. ROAD - DAY

    Dust.

    """
  stdout = """
    WHO SPEAKS IN EACH SCENE

    1. INT. BARN - DAY
       pages 1-2
         ANN
         BOB

    2. EXT. ROAD - DAY
       page 3
         (nobody speaks)

    """
  with_tool(() => {
    expect run_command("--numbered --only speakers", input) == CommandResult { stdout }
  })
}

test "a script with nothing but breaks is empty" with scenarios {
  with_tool(() => {
    expect run_command("", input: "===\n\n====\n") == CommandResult {}
  })
}

test "sides have a scene whose cue lacks the space after a dot" with scenarios {
  input = """
    INT. WARD

    DR. LEE
    Breathe.

    INT. HALL

    ANN
    Hello?

    INT. LAB

    DR.LEE
    It's bad.

    """
  stdout = """

                                                              1.

    INT. WARD

                          DR. LEE
              Breathe.

    INT. LAB

                          DR.LEE
              It's bad.
    \u{c}
    WHO SPEAKS IN EACH SCENE

    1. INT. WARD
         DR. LEE

    3. INT. LAB
         DR.LEE

    """
  with_tool(() => {
    expect run_command("--sides 'DR. LEE'", input) == CommandResult { stdout }
  })
}

test "spaces next to a dot or a # don't make another speaker, and others do" with scenarios {
  input = """
    INT. GATE

    GUARD#1
    Yes.

    GUARD #1
    Yes.

    GUARD # 1 (V.O.)
    Yes.

    GUARD #2
    Yes.

    GUARD (#1)
    Yes.

    J. J.
    Yes.

    J.J.
    Yes.

    DR LEE
    Yes.

    DR. LEE
    Yes.

    JO ANN
    Yes.

    JOANN
    Yes.

    """
  stdout = """
    WHO SPEAKS IN EACH SCENE

    1. INT. GATE
         GUARD#1
         GUARD #2
         GUARD (#1)
         J. J.
         DR LEE
         DR. LEE
         JO ANN
         JOANN

    """
  with_tool(() => {
    expect run_command("--only speakers", input) == CommandResult { stdout }
  })
}

test "sides have a scene whose cue has low quotes" with scenarios {
  input = """
    INT. A

    HANS "BUD" MEIER
    Ja.

    HANS „BUD“ MEIER
    Hallo.

    INT. B

    HANS „BUD“ MEIER
    Nein.

    """
  stdout = """

                                                              1.

    INT. A

                          HANS "BUD" MEIER
              Ja.

                          HANS „BUD“ MEIER
              Hallo.

    INT. B

                          HANS „BUD“ MEIER
              Nein.
    \u{c}
    WHO SPEAKS IN EACH SCENE

    1. INT. A
         HANS "BUD" MEIER

    2. INT. B
         HANS „BUD“ MEIER

    """
  with_tool(() => {
    expect run_command("--sides 'HANS \"BUD\" MEIER'", input) == CommandResult { stdout }
  })
}

test "quotes, apostrophes and hyphens of one group don't make another speaker" with scenarios {
  input = """
    INT. BAR

    AL ‚RED‘
    Yes.

    AL 'RED'
    Yes.

    AL ‛RED’
    Yes.

    AL „RED”
    Yes.

    AL \u{201f}RED”
    Yes.

    AL "RED"
    Yes.

    O\u{2bc}NEIL
    Yes.

    O'NEIL
    Yes.

    ONEIL
    Yes.

    JO-ANN
    Yes.

    JO\u{2011}ANN
    Yes.

    JO\u{2010}ANN
    Yes.

    """
  stdout = """
    WHO SPEAKS IN EACH SCENE

    1. INT. BAR
         AL ‚RED‘
         AL „RED”
         O\u{2bc}NEIL
         ONEIL
         JO-ANN

    """
  with_tool(() => {
    expect run_command("--only speakers", input) == CommandResult { stdout }
  })
}

test "a sentence with other kinds of space is cut after one of them" with scenarios {
  input = """
    ANN
    I\u{a0}never\u{a0}wanted\u{a0}any\u{a0}of\u{a0}this\u{a0}to\u{a0}happen,\u{a0}Robert.

    BOB
    I\u{2003}never\u{2003}wanted\u{2003}any\u{2003}of\u{2003}this\u{2003}to\u{2003}happen,\u{2003}Robert.

    ANN
    Then you should have spoken to Mr.\u{a0}Lee.

    """
  stdout = """

                                                              1.

                          ANN
              I\u{a0}never\u{a0}wanted\u{a0}any\u{a0}of\u{a0}this\u{a0}to\u{a0}
              happen,\u{a0}Robert.

                          BOB
              I\u{2003}never\u{2003}wanted\u{2003}any\u{2003}of\u{2003}this\u{2003}to\u{2003}
              happen,\u{2003}Robert.

                          ANN
              Then you should have spoken to
              Mr.\u{a0}Lee.

    """
  with_tool(() => {
    expect run_command("--only pages", input) == CommandResult { stdout }
  })
}

test "a run that's too wide is cut after its last dash that serves" with scenarios {
  input = """
    ANN
    Wait—listen—please—Robert—nobody—understands. Go.

    BOB
    My great-great-great-great-great-grandmother knew.

    ANN
    You were never quite so very well-known.

    BOB
    —Noooooooooooooooooooooooooooooooooooooooo!

    """
  stdout = """

                                                              1.

                          ANN
              Wait—listen—please—Robert—nobody—
              understands. Go.

                          BOB
              My
              great-great-great-great-great-
              grandmother knew.

                          ANN
              You were never quite so very
              well-known.

                          BOB
              —Nooooooooooooooooooooooooooooooooo
              ooooooo!

    """
  with_tool(() => {
    expect run_command("--only pages", input) == CommandResult { stdout }
  })
}

test "a name with CONT'D among its extensions doesn't get another" with scenarios {
  input = """
    ANN (CONT'D, V.O.)
    One.
    Two.
    Three.
    Four.
    Five.
    Six.

    """
  stdout = """

                                                              1.

                          ANN (CONT'D, V.O.)
              One.
              Two.
              Three.
              Four.
                          (MORE)
    \u{c}
                                                              2.

                          ANN (CONT'D, V.O.)
              Five.
              Six.

    """
  with_tool(() => {
    expect run_command("--lines 6 --only pages", input) == CommandResult { stdout }
  })
}

test "nor does one whose CONT'D is in small letters, with another apostrophe" with scenarios {
  input = """
    ANN (cont‘d)
    One.
    ===
    ~Two.

    BOB (V.O.)
    Three.
    ===
    ~Four.

    """
  stdout = """

                                                              1.

                          ANN (cont‘d)
              One.
                          (MORE)
    \u{c}
                                                              2.

                          ANN (cont‘d)
              Two.

                          BOB (V.O.)
              Three.
                          (MORE)
    \u{c}
                                                              3.

                          BOB (V.O.) (CONT'D)
              Four.

    """
  with_tool(() => {
    expect run_command("--only pages", input) == CommandResult { stdout }
  })
}
