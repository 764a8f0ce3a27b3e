// Pages as plain text for a printer, with a form feed after each.
import unicode
import ./binder { Page }
import ./numbering { colour_of, PageNumber, SetNumber }
import ./release { Release, SetCopy, Sheet }
import ./sheets { Line, Mark }
import ./swaps { Swap }
import ./typeset { page_columns, Revision }

const margin = 6

pub fn of_pages(pages: Map<PageNumber, Page>) -> Text {
  pages.map((number, page) => of_page(number, page)).join("")
}

// The new pages, behind a cover sheet that says what to do with them.
pub fn of_swap(swap: Swap<Page>, held: Revision, latest: Revision) -> Text {
  cover = ["Revision {latest}, for a copy of revision {held}"] + instructions(swap)
  of_cover(cover) + of_pages(swap.insert)
}

fn of_cover(lines: [Text]) -> Text { "{lines.join("\n")}\n\u{c}" }

fn instructions<T>(swap: Swap<T>) -> List<Text> {
  ["Remove: {listed(swap.labels_to_remove())}", "Insert: {listed(swap.labels_to_insert())}"]
}

fn listed(labels: [Text]) -> Text {
  if labels.is_empty() { "nothing" } else { labels.join(", ") }
}

fn of_page(number: PageNumber, page: Page) -> Text {
  dated = if page.revision == 0 { "" } else { "Revision {page.revision}" }
  of_lines(number, dated, page.lines, revision => "*{revision}")
}

pub fn of_set(sheets: SetCopy, releases: [Release]) -> Text {
  sheets.map((number, sheet) => of_sheet(number, sheet, releases)).join("")
}

// The cover ends with each set's sheets in the whole copy, to check a binder by.
pub fn of_set_swap(
  title: Str,
  swap: Swap<Sheet>,
  held: SetNumber,
  wanted: SetNumber,
  sheets: SetCopy,
  releases: [Release],
) -> Text {
  var cover: List<Text> = [
    on_one_line(title),
    "{name_of(wanted, releases)}, for a copy of {name_of(held, releases)}",
  ] + instructions(swap)

  var numbers_by_set = List.filled(wanted + 1, List<PageNumber>())
  for number, sheet in sheets { numbers_by_set[sheet.set].push(number) }
  for set, numbers in numbers_by_set {
    if not numbers.is_empty() {
      cover.push("{colour_of(set)}: {listed(numbering.labels(numbers))}")
    }
  }

  of_cover(cover) + of_set(swap.insert, releases)
}

// A title may have any characters, and mustn't add a line or a page to its cover.
fn on_one_line(title: Str) -> Text {
  var line = ""
  for c in title.chars {
    line.push_char(if c.is_unsafe_to_print() { ' ' } else { c })
  }

  line
}

fn name_of(set: SetNumber, releases: [Release]) -> Text { "{colour_of(set)} {releases[set].date}" }

fn of_sheet(number: PageNumber, sheet: Sheet, releases: [Release]) -> Text {
  of_lines(number, name_of(sheet.set, releases), sheet.lines, set => {
    if set == sheet.set { "*" } else { "({set})" }
  })
}

// `symbol_for` says how a line's mark is printed.
fn of_lines(number: PageNumber, dated: Str, lines: [Line], symbol_for: fn(Mark) -> Text) -> Text {
  var text = "{" ".repeat(margin)}{dated.pad_end(page_columns - 1)}{number.label()}.\n\n"
  for at, line in lines {
    starts_paragraph = lines.get(at - 1)?.paragraph != line.paragraph
    mark = if line.changed_in == 0 { "" } else { symbol_for(line.changed_in) }
    text.add("{of_line(line, starts_paragraph, mark).trim_end()}\n")
  }

  text + "\u{c}"
}

// A scene's number is in the left margin, and a mark is in the right one.
fn of_line(line: Line, starts_paragraph: Bool, mark: Str) -> Text {
  scene = if starts_paragraph and line.scene is some(number) { "{number} " } else { "" }
  "{scene.pad_end(margin)}{unicode.pad_end(line.text, page_columns)}  {mark}"
}
