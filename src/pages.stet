// Divides rows into pages, and continues the speeches that run over.
part proofs/pages

import ./layout { Row }
import ./names { contd, contd_after, missing_contd }
import ./wrapping { words, words_in_column }

// How many lines of script a page holds. The smallest has room for a heading, a blank line, a name,
// a direction, a row of dialogue and a footer.
pub type Height = Int where it >= 6

pub table Footer | text: Str {
  more           | "(MORE)"           // a speech runs over
  continued      | "(CONTINUED)"      // a break follows a label, or the page has only labels
  end_of_script  | "(END OF SCRIPT)"  // the script stops at a heading or a name
  end_of_scene   | "(END OF SCENE)"   // in sides, what came after a name was taken out
}

pub data Page { number: Int, repeated_name: List<Text>, rows: List<Row>, footer: Footer? }

// The numbers of the first and last pages that hold any of a scene.
pub data Span { first: Int, last: Int }

// Where each scene is, by its number.
pub type Spans = Map<Int, Span>

// The ways in which a page could end, from worst to best.
type Ending = inside_label | after_label | after_direction | strands_a_row | clean

// A label is a scene heading or a speaker's name, which belongs with what follows it.
pub fn is_label(row: Row) -> Bool { row.kind is :heading | :speaker }

pub spec fn lines_taken(rows: [Row]) -> Int {
  if rows.is_empty() { 0 } else { rows.size + rows[1..].count(row => row.is_spaced) }
}

pub spec fn lines_on(page: Page) -> Int {
  footer_lines = if page.footer is none { 0 } else { 1 }
  page.repeated_name.size + lines_taken(page.rows) + footer_lines
}

// The claims' own word for a label, so that a slip in `is_label` can't change them too.
spec fn is_heading_or_name(row: Row) -> Bool { row.kind == :heading or row.kind == :speaker }

pub spec fn rows_end_on_label(page: Page) -> Bool {
  page.rows.last() is some(row) and is_heading_or_name(row)
}

pub spec fn ends_well(page: Page) -> Bool { page.footer is not none or not rows_end_on_label(page) }

spec fn rows_on(pages: [Page]) -> [Row] { pages.flat_map(page => page.rows) }

// What's left of `rows` once `pages` have taken theirs.
spec fn rows_after(pages: [Page], rows: [Row]) -> [Row] {
  rows[min(rows_on(pages).size, rows.size)..]
}

pub spec fn has_no_break_inside(rows: [Row]) -> Bool {
  every i in 1..rows.size { not rows[i].starts_page }
}

// Where the pages begin, as the number of words on those before each.
pub spec fn page_tops(pages: [Page]) -> [Int] {
  if pages.is_empty() { return [] }
  before = pages[..pages.size - 1]
  page_tops(before) + [layout.words_in_rows(rows_on(before)).size]
}

pub fn paginate(rows: [Row], height: Height) -> List<Page> {
  proved require layout.are_speeches_apart(rows)

  // Every row is on one page, in order, and the pages are numbered from 1.
  claim result.flat_map(page => page.rows) == rows
  claim every i, page in result { page.number == i + 1 }

  // No page is empty or too long, has rows from both sides of a break, or ends on a label.
  claim every page in result { page.rows.size > 0 and lines_on(page) <= height }
  claim every page in result { has_no_break_inside(page.rows) and ends_well(page) }

  // Each page stops where it may, and has the right footer.
  claim every i, page in result { closes_properly(page, rows_after(result[..i], rows), height) }

  // A page that starts inside someone's speech repeats that name, and no other page repeats one.
  claim every page in result { repeats(page.repeated_name, page.rows[0].speaker, height) }

  var pages = List<Page>(), start = 0, name = repeated_name(rows.first()?.speaker, height)
  while start < rows.size {
    invariant 0 <= start <= rows.size and rows_on(pages) == rows[..start]
    invariant if start < rows.size {
      name.size <= height / 2 and repeats(name, rows[start].speaker, height)
    }

    page = first_page(rows[start..], name, height, number: pages.size + 1)
    end = start + page.rows.size

    // A name may be as long as its speech, so it's neither wrapped nor compared for each page.
    if end < rows.size and not is_one_speech(rows[start..=end]) {
      name = repeated_name(rows[end].speaker, height)
    }

    pages.push(page)
    start = end
  }

  pages
}

fn is_one_speech(rows: [Row]) -> Bool {
  claim if result and layout.are_speeches_apart(rows) {
    every row in rows { row.speaker == rows[0].speaker }
  }

  for row in rows {
    if row.speaker is none { return false }
  }

  true
}

// Whether `page` may end as it does, if `rest` is the script from the top of that page on.
spec fn closes_properly(page: Page, rest: [Row], height: Int) -> Bool {
  page.footer == footer_for(page, next: rest.get(page.rows.size))
    and avoids_parting_label(page, rest, height)
    and avoids_parting_direction(page, rest)
}

// A page says (MORE) exactly when the `next` row is inside someone's speech. Any other footer only
// follows a label, and says whether the script goes on.
spec fn footer_for(page: Page, next: Row?) -> Footer? {
  match next {
    some(row) if row.speaker is not none => :more
    _ if not rows_end_on_label(page) => none
    some(_) => :continued
    none => :end_of_script
  }
}

// A page's rows only end on a label at the script's end, at a break, or if nothing else fits.
spec fn avoids_parting_label(page: Page, rest: [Row], height: Int) -> Bool {
  if not ends_by_itself(rest, page.rows.size) or not rows_end_on_label(page) { return true }
  only_labels_fit(rest, height - page.repeated_name.size)
    and every row in page.rows { is_heading_or_name(row) }
}

// A direction is only parted from its speech by a break, or on a page of labels and directions.
spec fn avoids_parting_direction(page: Page, rest: [Row]) -> Bool {
  not parts_direction(rest, page.rows.size) or every row in page.rows { is_lead_in(row) }
}

// Whether `rows` would fill `room` lines before anything but labels came. One line is kept for a
// footer.
spec fn only_labels_fit(rows: [Row], room: Int) -> Bool {
  every i in 0..rows.size {
    if lines_taken(rows[..i + 1]) < room { is_heading_or_name(rows[i]) }
  }
}

// Whether a page that ends after `end` rows does so with neither a break nor the script's end
// there.
spec fn ends_by_itself(rows: [Row], end: Int) -> Bool {
  0 < end < rows.size and not rows[end].starts_page
}

// Whether ending a page after `end` rows would part a direction from the rest of its speech,
// unasked.
spec fn parts_direction(rows: [Row], end: Int) -> Bool {
  ends_by_itself(rows, end)
    and rows[end - 1].kind == :direction
    and rows[end].kind is :dialogue | :direction
}

spec fn is_lead_in(row: Row) -> Bool { is_heading_or_name(row) or row.kind == :direction }

fn first_page(rows: [Row], name: [Text], height: Height, number: Int) -> Page {
  from rows
  require rows.size > 0, name.size <= height / 2
  claim 0 < result.rows.size <= rows.size and result.rows == rows[..result.rows.size]
  claim result.repeated_name == name and result.number == number and lines_on(result) <= height
  claim has_no_break_inside(result.rows) and ends_well(result)
  claim closes_properly(result, rows, height)

  end = best_end(rows, room: height - name.size)
  Page { number, repeated_name: name, rows: rows[..end], footer: footer_at(rows, end) }
}

// Returns how many rows to put in `room` lines: up to the last of the best endings that fit. It
// never goes past a break.
fn best_end(rows: [Row], room: Int) -> Int {
  require rows.size > 0, room >= 2
  claim 0 < result <= rows.size
  claim lines_taken(rows[..result]) + footer_size(rows, result) <= room
  claim has_no_break_inside(rows[..result])
  claim if ends_by_itself(rows, result) and is_label(rows[result - 1]) {
    (every i in 0..result { is_label(rows[i]) }) and only_labels_fit(rows, room)
  }

  claim if parts_direction(rows, result) {
    every i in 0..result { is_lead_in(rows[i]) }
  }

  var best = 1, lines = 1
  for at in 1..rows.size {
    invariant 0 < best <= at and lines == lines_taken(rows[..at]) and lines <= room
    invariant if ends_by_itself(rows, best) and is_label(rows[best - 1]) {
      every i in 0..if lines < room { at } else { best } { is_label(rows[i]) }
    }

    invariant if parts_direction(rows, best) {
      every i in 0..if lines < room { at } else { best } { is_lead_in(rows[i]) }
    }

    if rows[at].starts_page { break }
    lines += if rows[at].is_spaced { 2 } else { 1 }
    if lines > room { break }

    end = at + 1
    is_as_good = Int(ending_at(rows, end)) >= Int(ending_at(rows, best))
    if is_as_good and lines + footer_size(rows, end) <= room { best = end }
  }

  best
}

fn ending_at(rows: [Row], end: Int) -> Ending {
  require 0 < end <= rows.size

  next = rows.get(end) else return :clean
  if next.starts_page { return :clean }
  last = rows[end - 1]
  if is_label(last) {
    return if next.is_spaced { :after_label } else { :inside_label }
  }

  if last.kind == :direction and next.kind is :dialogue | :direction { return :after_direction }
  if next.kind == :transition { return :strands_a_row }
  if next.is_spaced { return :clean }

  leaves_one = last.is_spaced or rows.get(end - 2)?.kind == :speaker
  carries_one = end + 1 == rows.size or rows[end + 1].is_spaced
  if leaves_one or carries_one { :strands_a_row } else { :clean }
}

fn footer_at(rows: [Row], end: Int) -> Footer? {
  require 0 < end <= rows.size

  if end < rows.size and rows[end].speaker is not none { return :more }
  if not is_label(rows[end - 1]) { return none }
  if end < rows.size { :continued } else { :end_of_script }
}

fn footer_size(rows: [Row], end: Int) -> Int {
  require 0 < end <= rows.size

  if footer_at(rows, end) is none { 0 } else { 1 }
}

// Whether `rows` are the name of `speaker`, as it's repeated above the rest of a speech.
pub spec fn repeats(rows: [Text], speaker: Str?, height: Int) -> Bool {
  opaque
  name = speaker else return rows.is_empty()
  in_full = words_in_column(name.bytes + contd_after(name), 38)
  if not name.has('\n') and any row in rows { row.has('\n') } { return false }
  rows.flat_map(row => words(row)) == in_full
    or (in_full.size > height / 2 and rows.size == 1 and is_cut_short(rows[0], name))
}

spec fn is_cut_short(row: [u8], name: [u8]) -> Bool {
  any kept in 1..=name.size { row == name[..kept] + "..." + contd_after(name[..kept]) }
}

// Returns the rows that go above the rest of a speech.
fn repeated_name(speaker: Str?, height: Height) -> List<Text> {
  claim result.size <= height / 2 and repeats(result, speaker, height)

  name = speaker else return []
  width = layout.column(:speaker).width
  text = name + missing_contd(name)
  rows = wrapping.wrap(text, width)

  // An absurdly long name is cut short, or it would leave no room for the speech.
  if rows.size > height / 2 {
    kept = name[..wrapping.fitting_size(name, width - "...".size - contd.size)]
    return [kept + "..." + missing_contd(kept)]
  }

  rows.map(row => "{row}")
}

spec fn holds(page: Page, scene: Int) -> Bool { page.rows.any(row => row.scene == scene) }

spec fn span_of(pages: [Page], scene: Int) -> Span? {
  first = try pages.first_where(page => holds(page, scene))
  last = try pages.last_where(page => holds(page, scene))
  Span { first: first.number, last: last.number }
}

pub fn scene_spans(pages: [Page]) -> Spans {
  claim every scene: Int { result.get(scene) == span_of(pages, scene) }

  var spans = Spans()
  for page in pages { extend_spans(edit spans, page) }

  spans
}

fn extend_spans(edit spans: Spans, page: Page) {
  claim every scene: Int {
    before = (old spans).get(scene)
    spans.get(scene)
      == if holds(page, scene) {
        some(Span { first: before?.first else page.number, last: page.number })
      } else {
        before
      }
  }

  for row in page.rows {
    edit span = spans.get_or_insert(row.scene, Span { first: page.number, last: page.number })
    span.last = page.number
  }
}
