// Pages as plain text for a printer, with a form feed after each.
import unicode
import ./binder { Page, Swap }
import ./numbering { PageNumber }
import ./sheets { Line }
import ./typeset { page_columns, Revision }

const margin = 6

pub fn of_pages(pages: Map<PageNumber, Page>) -> Text {
  pages.map((number, page) => of_page(number, page)).join("")
}

// The new pages, behind a cover sheet that says what to do with them.
pub fn of_swap(swap: Swap, held: Revision, latest: Revision) -> Text {
  cover = [
    "Revision {latest}, for a copy of revision {held}",
    "Remove: {listed(swap.remove.keys())}",
    "Insert: {listed(swap.insert.keys())}",
  ]

  "{cover.join("\n")}\n\u{c}{of_pages(swap.insert)}"
}

fn listed(numbers: [PageNumber]) -> Text {
  if numbers.is_empty() { "nothing" } else { numbers.map(number => number.label()).join(", ") }
}

fn of_page(number: PageNumber, page: Page) -> Text {
  dated = if page.revision == 0 { "" } else { "Revision {page.revision}" }
  var text = "{" ".repeat(margin)}{dated.pad_end(page_columns - 1)}{number.label()}.\n\n"
  for at, line in page.lines {
    starts_paragraph = page.lines.get(at - 1)?.paragraph != line.paragraph
    text.add("{of_line(line, starts_paragraph).trim_end()}\n")
  }

  text + "\u{c}"
}

// A scene's number is in the left margin. A mark is in the right one, as in *3 for revision 3.
fn of_line(line: Line, starts_paragraph: Bool) -> Text {
  scene = if starts_paragraph and line.scene is some(number) { "{number} " } else { "" }
  mark = if line.changed_in == 0 { "" } else { "*{line.changed_in}" }
  "{scene.pad_end(margin)}{unicode.pad_end(line.text, page_columns)}  {mark}"
}
