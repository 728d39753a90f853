// Who's who, as the list of speakers and --sides see it.
import ./scenes { scenes_with, speakers_by_scene }

expect bare_name("ANN (V.O.) (CONT'D)") == "ANN"
expect bare_name("(VOICE)") == "(VOICE)"
expect bare_name("\u{200b}(VOICE)") == "\u{200b}(VOICE)"

test "a name that's in parentheses itself is kept once" {
  expect numbered_name("(1)") == "(1)"
  expect numbered_name("(VOICE) (O.S.)(2)") == "(VOICE) (2)"
}

test "extensions, case and spacing don't make another speaker" {
  text = ".A\n@Dr McCoy (V.O.)\n1\n\nDR  MCCOY\n2\n\nDR MCCOY (cont'd)\n3"
  expect speakers_by_scene(text)[1] == ["Dr McCoy"]
}

test "names that are nearly the same are different speakers" {
  (one, other) = each(
    ("ANN", "ANNA"),
    ("GUARD 1", "GUARD 2"),
    ("JO ANN", "JOANN"),
    ("RENE", "RENÉ"),
    ("GUARD (1)", "GUARD (01)"),
    ("COP (TALL) ONE", "COP (TALL) TWO"),
  )
  text = ".A\n{one}\n1\n\n{other}\n2"
  expect speakers_by_scene(text)[1] == [one, other]
}

test "a name that's pasted or typed in another editor is the same speaker" {
  (one, other) = each(("O'BRIEN", "O’BRIEN"), ("ANN", "ANN\u{200b}"))
  text = ".A\n{one}\n1\n\n{other}\n2"
  expect speakers_by_scene(text)[1] == [one]
}

table Person | name: Str {
  obrien     | "O'BRIEN"
  obriens    | "O'BRIEN'S SON"
  not_irish  | "OBRIEN"
  nicknamed  | "JO \"RED\" ANN"
  jo_ann     | "JO ANN"
  joann      | "JOANN"
  accented   | "RENÉ"
  unaccented | "RENE"
}

// The ways in which one name comes to be typed differently.
type Retyping = lower_case | curled | curled_back | spaced | pasted | decomposed | extended

fn retyped(name: Str, retyping: Retyping) -> Text {
  match retyping {
    :lower_case => unicode.lower(name)
    :curled => name.replace("'", "’").replace(" \"", " “").replace("\" ", "” ")
    :curled_back => name.replace("'", "‘")
    :spaced => name.replace(" ", "\u{a0} ")
    :pasted => "\u{200f}" + name.replace(" ", "\u{2060} ") + "\u{200b}"
    :decomposed => unicode.nfd(name)
    :extended => "{name} (V.O.)"
  }
}

test "each person is listed once, however their name is retyped" (
  cues: List<(Person, List<Retyping>)>,
) {
  var text = ".A\n", people = List<Person>()
  for (person, retypings) in cues {
    var name = "{person.name}"
    for retyping in retypings.first_items(4) { name = retyped(name, retyping) }
    text += "@{name}\nHello.\n"
    people.push_unique(person)
  }

  expect speakers_by_scene(text)[1].size == people.size
}

// What may follow a name, and what the list keeps of it.
table Extension | typed: Str             | kept: Str {
  one           | " (1)"                 | " (1)"
  two           | " (2)"                 | " (2)"
  twelve        | " (12)"                | " (12)"
  every_digit   | " (0123456789)"        | " (0123456789)"
  hash          | " (#1)"                | " (#1)"
  unspaced      | "(2)"                  | " (2)"
  far_apart     | " \u{a0} (1)"          | " (1)"
  pasted        | " (\u{200e}2)\u{200b}" | " (2)"
  voice_over    | " (V.O.)"              | ""
  continuing    | "(cont'd)"             | ""
  floor         | " (2nd floor)"         | ""
  decade        | " (40S)"               | ""
  empty         | " ()"                  | ""
  only_hash     | " (#)"                 | ""
  two_hashes    | " (##1)"               | ""
  signed        | " (-1)"                | ""
  padded        | " ( 1 )"               | ""
  nested        | " ((1))"               | ""
  inner         | " (V.O. (1))"          | ""
  arabic        | " (٣)"                 | ""
}

type Extensions = List<Extension> where it.size <= 3

test "speakers are one person just when their names and numbers are the same" (
  cues: List<(Person, Extensions)>,
) {
  var text = ".A\n", expected = List<Text>()
  for (person, extensions) in cues {
    text += "\n" + person.name + extensions.map(each => each.typed).join("") + "\nHello.\n"
    expected.push_unique(person.name + extensions.map(each => each.kept).join(""))
  }

  expect speakers_by_scene(text)[1].join("|") == expected.join("|")
}

test "a name from the list finds just the scenes that list it, however it's retyped" (
  cues: List<(Person, Extensions, Bool)>,
  retyping: Retyping,
) {
  var text = ""
  for (person, extensions, opens_scene) in cues.first_items(12) {
    if opens_scene { text += ".A\n" }
    text += "@" + person.name + extensions.map(each => each.typed).join("") + "\n"
  }

  casts = speakers_by_scene(text)
  for name in casts.flat_map(names => names) {
    found = scenes_with(text, [retyped(name, retyping)])
    for number, names in casts { expect found.has(number) == names.has(name) }
  }
}

// Checks that both the list and the sides take two cues for one person, or else for two.
fn check_cues(one: Str, other: Str, is_one_person: Bool) {
  text = ".A\n{one}\n1\n.B\n{other}\n2\n.C\n{one}\n3\n\n{other}\n4"
  expect speakers_by_scene(text)[3].join("|")
    == if is_one_person { "{one}" } else { "{one}|{other}" }
  expect scenes_with(text, [one]).has(2) == is_one_person
  expect scenes_with(text, [other]).has(1) == is_one_person
}

table NamePart | text: Str | takes_any_spacing: Bool {
  word         | "LEE"     | false
  digit        | "1"       | false
  comma        | ","       | false
  hyphen       | "-"       | false
  apostrophe   | "'"       | false
  dot          | "."       | true
  hash         | "#"       | true
}

table Gap   | text: Str           | is_space: Bool {
  closed    | ""                  | false
  invisible | "\u{200b}"          | false
  single    | " "                 | true
  no_break  | "\u{a0}"            | true
  pasted    | " \u{2060}\u{2003}" | true
}

// Each part of a name, with the gap before it in each of two spellings.
type Spellings = List<(Gap, Gap, NamePart)> where it.size <= 5

test "a space makes another person just when it's next to neither a dot nor a #" (
  parts: Spellings,
) {
  var one = "DR", other = "DR", last = NamePart.word, is_one_person = true
  for (one_gap, other_gap, part) in parts {
    one += one_gap.text + part.text
    other += other_gap.text + part.text
    is_free = last.takes_any_spacing or part.takes_any_spacing
    if one_gap.is_space != other_gap.is_space and not is_free { is_one_person = false }
    last = part
  }

  check_cues(one, other, is_one_person)
}

const punctuation_groups: List<Text> = ["\"“”„\u{201f}", "'‘’‚‛\u{2bc}", "-\u{2010}\u{2011}"]
const punctuation_in_no_group = "«\u{2033}`´′,–—−"

test "two quotes or hyphens make one person just when they're of one group" {
  name = each("O_NEIL", "AL _RED_", "_TIL DAWN", "DR. _J_ #1 (2)")
  characters =
    (punctuation_groups.join("") + punctuation_in_no_group).char_list().map(char => "{char}")
  for one in characters {
    for other in characters {
      share_a_group = punctuation_groups.any(group => group.contains(one) and group.contains(other))
      check_cues(name.replace("_", one), name.replace("_", other), one == other or share_a_group)
    }
  }
}

test "an apostrophe that's part of a letter is like any other" {
  expect scenes_with("@\u{149} Man", [each("'N MAN", "\u{2bc}N MAN")]).has(0)
}

test "the limits that README.md gives on who's who, and the ways round them" {
  (typed, listed) = each(
    ("GUARD (1, V.O.)\n1\n\nGUARD (NO. 1)\n2\n\nGUARD (A)\n3\n\nGUARD (# 1)\n4", "GUARD"),
    ("GUARD (1) (V.O.)\n1\n\nGUARD (2)\n2\n\nGUARD A\n3", "GUARD (1)|GUARD (2)|GUARD A"),
    ("ANN\n1\n\nANN:\n2\n\nANN V.O.\n3\n\nANN (30)\n4", "ANN|ANN:|ANN V.O.|ANN (30)"),
    ("ANN\n1\n\nANN (V.O.)\n2\n\nANN (age 30)\n3", "ANN"),
    ("@Νίκος\n1\n\nΝΙΚΟΣ\n2", "Νίκος|ΝΙΚΟΣ"),
    ("007\n1\n\nANN\n\n~2\n\nBOB\n===\n~3", ""),
    ("@007\n1\n\n@ANN\n\n~2\n\n@BOB\n===\n~3", "007|ANN|BOB"),
    ("SMASH CUT:\nRain.", "SMASH CUT:"),
    (">SMASH CUT:\nRain.", ""),
  )
  expect speakers_by_scene(typed)[0].join("|") == listed
}
