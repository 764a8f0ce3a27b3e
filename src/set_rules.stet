// What a set's copy has to be, as the claims in release.stet need it defined. It shares only types
// with the releasing. The promises that follow from those claims are in promises/set_marks.stet.
import ./binder { Page }
import ./numbering { PageNumber }
import ./release { Draft, Release, SetCopy, Sheet }
import ./sheets { Line }

// A sheet goes to be released as the script has it, unless all of its lines are empty.
pub spec fn is_ready(printed: List<Line>?, ready: List<Line>?) -> Bool {
  if printed is some(lines)
      and lines.first() is some(first)
      and lines.all(line => line.text == "") {
    ready is some(noticed) and noticed == [Line { ..first, text: "PAGE OMITTED" }] + lines[1..]
  } else {
    ready == printed
  }
}

// They have the same words and scene numbers, line for line.
pub spec fn same_words(had: [Line], now: [Line]) -> Bool {
  had.size == now.size and every at in 0..now.size {
    had[at].text == now[at].text and had[at].scene == now[at].scene
  }
}

pub spec fn sheet_reads_as_before(last: SetCopy, draft: Draft, number: PageNumber) -> Bool {
  page = draft.get(number) else return not last.has(number)
  last.get(number) is some(sheet) and same_words(sheet.lines, page.lines)
}

// This is about a locked page along with all of its lettered pages.
pub spec fn reads_as_before(last: SetCopy, draft: Draft, locked: Size) -> Bool {
  every number: PageNumber {
    if number.locked == locked { sheet_reads_as_before(last, draft, number) }
  }
}

// Whether the next set has to issue one of the draft's sheets.
pub spec fn is_due(last: SetCopy, draft: Draft, number: PageNumber, earlier: [Release]) -> Bool {
  page = draft.get(number) else return false
  not reads_as_before(last, draft, number.locked)
    and (not sheet_reads_as_before(last, draft, number)
      or (last.get(number) is some(held) and has_later_mark(held, page, earlier)))
}

// One of the page's lines has changed since the set that marks its place on the held sheet.
spec fn has_later_mark(held: Sheet, page: Page, earlier: [Release]) -> Bool {
  any at, had in held.lines {
    page.lines.get(at) is some(line)
      and had.changed_in < earlier.size
      and every set in 0..=had.changed_in { earlier[set].revision < line.changed_in }
  }
}

pub spec fn is_marked_below(sheets: SetCopy, set: Int) -> Bool {
  every _, sheet in sheets {
    every line in sheet.lines { line.changed_in < set }
  }
}

// Whether this is the first set to include the revision. The next one includes them all.
spec fn is_first_with(set: Int, revision: Int, earlier: [Release]) -> Bool {
  0 <= set <= earlier.size
    and (set == earlier.size or earlier[set].revision >= revision)
    and every before in 0..set { earlier[before].revision < revision }
}

// The sheet is the draft's page in the next set, with its marks turned from revisions into sets.
pub spec fn is_issue_of(sheet: Sheet, page: Page, earlier: [Release]) -> Bool {
  sheet.set == earlier.size
    and sheet.lines.size == page.lines.size
    and every at, line in sheet.lines {
      drafted = page.lines[at]
      line == Line { ..drafted, changed_in: line.changed_in }
        and is_first_with(line.changed_in, drafted.changed_in, earlier)
    }
}

// A line that the draft marks as changed since some set is marked above that set, in the same
// place.
pub spec fn keeps_marks(sheet: Sheet, page: Page, earlier: [Release]) -> Bool {
  every held in 0..earlier.size {
    every at, line in page.lines {
      if every set in 0..=held { earlier[set].revision < line.changed_in } {
        sheet.lines.get(at) is some(printed) and printed.changed_in > held
      }
    }
  }
}
