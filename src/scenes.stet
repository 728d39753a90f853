// Finds who speaks in each scene.
import unicode
import ./script { Line }
import ./shapes

// `speakers` has each name once, in the order in which they first speak.
pub data Scene { heading: Str, speakers: List<Str> }

// `opening` is those who speak before the first heading, such as a voice over a black screen.
pub data Breakdown { opening: List<Str>, scenes: List<Scene> }

pub fn break_down(lines: [Line]) -> Breakdown {
  var scenes = List<Scene>()
  for at, line in lines {
    if line.kind == :heading {
      scenes.push(Scene { heading: line.text, speakers: speakers_until_heading(lines[at + 1..]) })
    }
  }

  Breakdown { opening: speakers_until_heading(lines), scenes }
}

fn speakers_until_heading(lines: [Line]) -> List<Str> {
  var names = List<Str>(), seen = Set<Text>()
  for line in lines {
    if line.kind == :heading { break }
    if line.kind != :speaker { continue }
    name = shapes.bare_name(line.text)
    if seen.add(unicode.name_key(unicode.words(name).join(" "))) { names.push(name) }
  }

  names
}
