// Turns a screenplay into the text that's printed.
import ./layout
import ./pages { Footer, Height, Page }
import ./script { Line }

// A form feed makes a printer start a new sheet.
const new_sheet = "\u{c}"

pub fn script_pages(lines: [Line], height: Height) -> Text {
  var output = ""
  for index, page in typeset(lines, height) {
    if index > 0 { output += new_sheet }
    output += page_text(page, number: index + 1)
  }

  output
}

fn typeset(lines: [Line], height: Height) -> List<Page> {
  // Everything that's spoken is on the pages once, in order.
  claim layout.spoken_in_rows(result.flat_map(page => page.rows)) == layout.spoken_in_lines(lines)

  pages.paginate(layout.lay_out(lines), height)
}

fn page_text(page: Page, number: Int) -> Text {
  var text = "\n" + "{number}.".pad_start(layout.page_width) + "\n\n"
  for name in page.repeated_name { text += indented(layout.column(:speaker).indent, name) }
  for at, row in page.rows {
    if at > 0 and row.is_spaced { text += "\n" }
    text += indented(row.indent, row.text)
  }

  if page.footer is some(footer) { text += indented(footer_indent(footer), footer.text) }
  text
}

fn footer_indent(footer: Footer) -> Int {
  match footer {
    :more => layout.column(:speaker).indent
    :continued | :end_of_script => layout.page_width - footer.text.size
  }
}

fn indented(indent: Int, text: Str) -> Text { " ".repeat(indent) + text + "\n" }
