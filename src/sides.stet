// Takes the other scenes out of the script's pages, to leave an actor's sides.
import ./layout { Row, kept_rows }
import ./pages { Footer, Page }
import ./scenes { Kept, is_kept }

// Each row of some pages, with the number of the page that it's on.
spec fn placed_rows(all: [Page]) -> [(Int, Row)] {
  all.flat_map(page => placed_on(page.number, page.rows))
}

spec fn placed_on(number: Int, rows: [Row]) -> [(Int, Row)] { rows.map(row => (number, row)) }

spec fn kept_places(places: [(Int, Row)], kept: Kept) -> [(Int, Row)] {
  places.filter(((_, row)) => is_kept(row.scene, kept))
}

proof fn kept_rows_keep_their_page(number: Int, rows: [Row], kept: Kept) {
  claim placed_on(number, kept_rows(rows, kept)) == kept_places(placed_on(number, rows), kept)
  decreases rows.size

  if rows.size > 0 {
    kept_rows_keep_their_page(number, rows[..rows.size - 1], kept)
  }
}

// Whether `part` has the kept rows of `page`, and just what belongs above and below them.
spec fn is_left_of(part: Page, page: Page, kept: Kept) -> Bool {
  top = page.rows.first() else return false
  bottom = page.rows.last() else return false
  closing = if pages.rows_end_on_label(part) { some(Footer.end_of_scene) } else { none }
  part.number == page.number
    and part.rows == kept_rows(page.rows, kept)
    and (if is_kept(top.scene, kept) {
      part.repeated_name == page.repeated_name
    } else {
      part.repeated_name.is_empty()
    })
    and part.footer == if is_kept(bottom.scene, kept) { page.footer } else { closing }
}

pub fn keep_scenes(whole: [Page], kept: Kept) -> List<Page> {
  // Every row of a kept scene is here once, in order, with its page's number, and no other row is.
  claim placed_rows(result) == kept_places(placed_rows(whole), kept)
  claim result.flat_map(page => page.rows) == kept_rows(whole.flat_map(page => page.rows), kept)

  // Each page is what's left of one in the whole script. It's neither empty nor any longer.
  claim every part in result {
    part.rows.size > 0 and any page in whole {
      is_left_of(part, page, kept) and pages.lines_on(part) <= pages.lines_on(page)
    }
  }

  // No page is left ending on a heading or a name.
  claim if every page in whole { pages.ends_well(page) } {
    every part in result { pages.ends_well(part) }
  }

  var left = List<Page>()
  for at, page in whole {
    invariant placed_rows(left) == kept_places(placed_rows(whole[..at]), kept)
    invariant left.flat_map(part => part.rows)
      == kept_rows(whole[..at].flat_map(each => each.rows), kept)

    proof kept_rows_keep_their_page(page.number, page.rows, kept)
    if what_is_left(page, kept) is some(part) { left.push(part) }
  }

  left
}

fn what_is_left(page: Page, kept: Kept) -> Page? {
  claim match result {
    some(part) => part.rows.size > 0
      and is_left_of(part, page, kept)
      and pages.lines_on(part) <= pages.lines_on(page)
    none => kept_rows(page.rows, kept).is_empty()
  }

  claim if result is some(part) and pages.ends_well(page) { pages.ends_well(part) }

  rows = page.rows.filter(row => kept.has(row.scene))
  last = try rows.last()
  repeated_name: List<Text> = if kept.has(page.rows[0].scene) { page.repeated_name } else { [] }

  // There's room for a new footer, since at least the last row has gone.
  footer: Footer? = if kept.has(page.rows[page.rows.size - 1].scene) {
    page.footer
  } else if pages.is_label(last) {
    :end_of_scene
  } else {
    none
  }

  Page { number: page.number, repeated_name, rows, footer }
}
