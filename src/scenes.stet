// Finds who speaks in each scene.
import ./names { as_listed, cue_key, is_same_person, key_of, numbered_name, person_key }
import ./script { Line }

// `speakers` has each name once, in the order in which they first speak.
pub data Scene { heading: Str, speakers: List<Text> }

// `opening` is those who speak before the first heading, such as a voice over a black screen.
pub data Breakdown { opening: List<Text>, scenes: List<Scene> }

// The names that were asked for and that no scene has, as they were given.
pub data SpeakNowhere { names: List<Text> }

// The positions of the headings, among the first `count` lines.
spec fn headings(lines: [Line], count: Int) -> [Int] {
  range_list(0, count).filter(at => lines.get(at) is some(line) and line.kind == :heading)
}

spec fn until_heading(lines: [Line]) -> [Line] {
  lines[..lines.find_where(line => line.kind == :heading) else lines.size]
}

// Those who speak in `lines`, in the order in which they first do.
spec fn cast(lines: [Line]) -> [Text] {
  // Nobody is left out, made up or listed twice.
  claim every line in lines {
    line.kind != :speaker or any name in result { is_same_person(name, name_in(line)) }
  }

  claim every name in result {
    any line in lines { line.kind == :speaker and name == name_in(line) }
  }

  claim every i in 0..result.size {
    every j in 0..i { not is_same_person(result[j], result[i]) }
  }

  last = lines.last() else return []
  before = cast(lines[..lines.size - 1])
  is_new = last.kind == :speaker
    and every name in before { not is_same_person(name, name_in(last)) }
  if is_new { before + [name_in(last)] } else { before }
}

spec fn name_in(line: Line) -> Text { as_listed(line.text) }

pub fn break_down(lines: [Line]) -> Breakdown {
  claim result.opening == cast(until_heading(lines))

  // Each heading has one scene, in order, with just those who speak before the next heading.
  claim result.scenes.size == headings(lines, lines.size).size
  claim every i, at in headings(lines, lines.size) {
    result.scenes[i].heading == lines[at].text
      and result.scenes[i].speakers == cast(until_heading(lines[at + 1..]))
  }

  var scenes = List<Scene>()
  for at, line in lines {
    invariant scenes.size == headings(lines, at).size
    invariant every i, from in headings(lines, at) {
      scenes[i].heading == lines[from].text
        and scenes[i].speakers == cast(until_heading(lines[from + 1..]))
    }

    if line.kind == :heading {
      scenes.push(Scene { heading: line.text, speakers: speakers_until_heading(lines[at + 1..]) })
    }
  }

  Breakdown { opening: speakers_until_heading(lines), scenes }
}

fn speakers_until_heading(lines: [Line]) -> List<Text> {
  claim result == cast(until_heading(lines))

  var names = List<Text>(), seen = Set<Text>()
  for at, line in lines {
    invariant names == cast(lines[..at]) and every i in 0..at { lines[i].kind != :heading }
    invariant every name in names { seen.has(key_of(name)) }
    invariant every key in seen {
      any name in names { key == key_of(name) }
    }

    if line.kind == :heading { break }
    if line.kind != :speaker { continue }
    name = numbered_name(line.text)
    if seen.add(person_key(name)) { names.push(name) }
  }

  names
}

// The scenes to print: the whole script, or just those that have these numbers.
pub type Kept = everything | sides(Set<Int>)

pub spec fn is_kept(scene: Int, kept: Kept) -> Bool {
  if kept is :sides(numbers) { numbers.has(scene) } else { true }
}

pub fn Kept.has(self, scene: Int) -> Bool {
  match self {
    :everything => true
    :sides(numbers) => numbers.has(scene)
  }
}

// Whether `line` is a cue for the person whom the list would call `name`.
pub spec fn is_cue_for(line: Line, name: Str) -> Bool {
  line.kind == :speaker and is_same_person(name_in(line), as_listed(name))
}

// Returns the scenes in which any of `names` speaks, or the whole script if there are no names.
pub fn scenes_to_keep(lines: [Line], names: [Text]) -> Kept {
  // Sides have each scene in which one of the names speaks, and no other.
  claim if succeeds and not names.is_empty() {
    every scene: Int {
      is_kept(scene, result) == any line in lines {
        line.scene == scene and any name in names { is_cue_for(line, name) }
      }
    }
  }

  claim if names.is_empty() { succeeds and result is :everything }

  if names.is_empty() { :everything } else { :sides(spoken_in(lines, names)) }
}

// Returns the numbers of the scenes in which any of `names` speaks.
pub fn spoken_in(lines: [Line], names: [Text]) -> Set<Int> {
  claim succeeds == every name in names {
    any line in lines { is_cue_for(line, name) }
  }

  claim if succeeds {
    every scene: Int {
      result.has(scene) == any line in lines {
        line.scene == scene and any name in names { is_cue_for(line, name) }
      }
    }
  }

  wanted = Set.of(names.map(name => cue_key(name)))
  var found = Set<Text>(), numbers = Set<Int>()
  for at, line in lines {
    invariant every name in names {
      found.has(key_of(as_listed(name))) == any cue in lines[..at] { is_cue_for(cue, name) }
    }

    invariant every scene: Int {
      numbers.has(scene) == any cue in lines[..at] {
        cue.scene == scene and any name in names { is_cue_for(cue, name) }
      }
    }

    if line.kind != :speaker { continue }
    key = cue_key(line.text)
    if wanted.has(key) {
      found.add(key)
      numbers.add(line.scene)
    }
  }

  missing = names.filter(name => not found.has(cue_key(name)))
  if not missing.is_empty() { fail SpeakNowhere { names: missing } }
  numbers
}
