// Where a row ends.
import server/scenarios
import /src/main { printed }

with scenarios

test "a sentence with other kinds of space is cut after one of them" {
  input = """
    ANN
    I\u{a0}never\u{a0}wanted\u{a0}any\u{a0}of\u{a0}this\u{a0}to\u{a0}happen,\u{a0}Robert.

    BOB
    I\u{2003}never\u{2003}wanted\u{2003}any\u{2003}of\u{2003}this\u{2003}to\u{2003}happen,\u{2003}Robert.

    ANN
    Then you should have spoken to Mr.\u{a0}Lee.

    """
  expected = """

                                                              1.

                          ANN
              I\u{a0}never\u{a0}wanted\u{a0}any\u{a0}of\u{a0}this\u{a0}to\u{a0}
              happen,\u{a0}Robert.

                          BOB
              I\u{2003}never\u{2003}wanted\u{2003}any\u{2003}of\u{2003}this\u{2003}to\u{2003}
              happen,\u{2003}Robert.

                          ANN
              Then you should have spoken to
              Mr.\u{a0}Lee.

    """
  expect printed("--only pages", input) == expected
}

test "a run that's too wide is cut after its last dash that serves" {
  input = """
    ANN
    Wait—listen—please—Robert—nobody—understands. Go.

    BOB
    My great-great-great-great-great-grandmother knew.

    ANN
    You were never quite so very well-known.

    BOB
    —Noooooooooooooooooooooooooooooooooooooooo!

    """
  expected = """

                                                              1.

                          ANN
              Wait—listen—please—Robert—nobody—
              understands. Go.

                          BOB
              My
              great-great-great-great-great-
              grandmother knew.

                          ANN
              You were never quite so very
              well-known.

                          BOB
              —Nooooooooooooooooooooooooooooooooo
              ooooooo!

    """
  expect printed("--only pages", input) == expected
}

test "a wide character takes two columns" {
  input = """
    @小明
    你好世界你好世界你好世界你好世界你好世界

    """
  expected = """

                                                              1.

                          小明
              你好世界你好世界你好世界你好世界你
              好世界

    """
  expect printed("--only pages", input) == expected
}
