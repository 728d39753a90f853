// Facts about what's spoken in just some of the scenes, and about where the breaks are.
part of layout

spec fn spoken_in_scenes(all: [Word], kept: Kept) -> [[u8]] {
  all.flat_map(word => if word.kind == :dialogue and is_kept(word.scene, kept) {
    [word.text]
  } else {
    []
  })
}

proof fn words_share_a_scene(kind: Kind, speaker: Str?, scene: Int, texts: [[u8]], kept: Kept) {
  claim spoken_in_scenes(as_words(kind, speaker, scene, texts), kept)
    == if is_kept(scene, kept) { if_spoken(kind, texts) } else { [] }
  decreases texts.size

  if texts.size > 0 {
    words_share_a_scene(kind, speaker, scene, texts[..texts.size - 1], kept)
  }
}

proof fn kept_rows_say(rows: [Row], kept: Kept) {
  claim spoken_in_rows(kept_rows(rows, kept)) == spoken_in_scenes(words_in_rows(rows), kept)
  decreases rows.size

  if rows.last() is some(last) {
    kept_rows_say(rows[..rows.size - 1], kept)
    words_share_a_scene(last.kind, last.speaker, last.scene, words(last.text), kept)
  }
}

proof fn kept_lines_say(lines: [Line], is_numbered: Bool, kept: Kept) {
  claim spoken_in_lines(kept_lines(lines, kept))
    == spoken_in_scenes(words_in_lines(lines, is_numbered), kept)
  decreases lines.size

  if lines.last() is some(last) {
    kept_lines_say(lines[..lines.size - 1], is_numbered, kept)
    words_share_a_scene(last.kind, last.speaker, last.scene, texts_in_line(last, is_numbered), kept)
  }
}

// If the rows have all the words of the lines, they have the spoken ones, in any choice of scenes.
// So only the claim about all words has to be carried through each step.
pub proof fn kept_scenes_say_the_same(rows: [Row], lines: [Line], is_numbered: Bool, kept: Kept) {
  require words_in_rows(rows) == words_in_lines(lines, is_numbered)
  claim spoken_in_rows(kept_rows(rows, kept)) == spoken_in_lines(kept_lines(lines, kept))

  kept_rows_say(rows, kept)
  kept_lines_say(lines, is_numbered, kept)
}

pub proof fn only_the_first_breaks(rows: [Row], more: [Row]) {
  require every i in 1..more.size { not more[i].starts_page }
  claim breaks_in_rows(rows + more)
    == if more.size > 0 and more[0].starts_page {
      breaks_in_rows(rows) + [words_in_rows(rows).size]
    } else {
      breaks_in_rows(rows)
    }

  decreases more.size

  if more.size > 0 {
    front = more[..more.size - 1]
    only_the_first_breaks(rows, front)
  }
}
