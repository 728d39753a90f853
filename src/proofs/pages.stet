// Facts about where the pages begin.
part of pages

pub proof fn breaks_are_page_tops(pages: [Page]) {
  require every page in pages { has_no_break_inside(page.rows) }
  claim every place in layout.breaks_in_rows(pages.flat_map(page => page.rows)) {
    page_tops(pages).has(place)
  }

  decreases pages.size

  if pages.last() is some(last) {
    before = pages[..pages.size - 1]
    breaks_are_page_tops(before)
    layout.only_the_first_breaks(rows_on(before), last.rows)
  }
}
