// What a set's copy has to be. Only claims use this, and it shares no code with the releasing.
import ./binder { Page }
import ./numbering { PageNumber }
import ./page_text { is_filler }
import ./release { Draft, Release, SetCopy, Sheet }
import ./sheets { Line }

// A sheet goes to be released as the script has it, unless it's one empty line.
pub spec fn is_ready(printed: List<Line>?, ready: List<Line>?) -> Bool {
  if printed is some([only]) and only.text == "" {
    ready is some([notice]) and notice == Line { ..only, text: "PAGE OMITTED" }
  } else {
    ready == printed
  }
}

// They have the same words and scene numbers, line for line.
pub spec fn same_words(had: [Line], now: [Line]) -> Bool {
  had.size == now.size and every at in 0..now.size {
    had[at].text == now[at].text and had[at].scene == now[at].scene
  }
}

pub spec fn sheet_reads_as_before(last: SetCopy, draft: Draft, number: PageNumber) -> Bool {
  page = draft.get(number) else return not last.has(number)
  last.get(number) is some(sheet) and same_words(sheet.lines, page.lines)
}

// This is about a locked page along with all of its lettered pages.
pub spec fn reads_as_before(last: SetCopy, draft: Draft, locked: Size) -> Bool {
  every number: PageNumber {
    if number.locked == locked { sheet_reads_as_before(last, draft, number) }
  }
}

// No set has included this revision yet.
spec fn is_unreleased(revision: Int, earlier: [Release]) -> Bool {
  every release in earlier { release.revision < revision }
}

// Whether the next set has to issue one of the draft's sheets.
pub spec fn is_due(last: SetCopy, draft: Draft, number: PageNumber, earlier: [Release]) -> Bool {
  page = draft.get(number) else return false
  not reads_as_before(last, draft, number.locked)
    and (not sheet_reads_as_before(last, draft, number)
      or (last.get(number) is some(held) and has_later_mark(held, page, earlier)))
}

// One of the page's lines has changed since the set that marks its place on the held sheet.
spec fn has_later_mark(held: Sheet, page: Page, earlier: [Release]) -> Bool {
  any at, had in held.lines {
    page.lines.get(at) is some(line)
      and had.changed_in < earlier.size
      and every set in 0..=had.changed_in { earlier[set].revision < line.changed_in }
  }
}

pub spec fn is_marked_below(sheets: SetCopy, set: Int) -> Bool {
  every _, sheet in sheets {
    every line in sheet.lines { line.changed_in < set }
  }
}

// Whether this is the first set to include the revision. The next one includes them all.
spec fn is_first_with(set: Int, revision: Int, earlier: [Release]) -> Bool {
  0 <= set <= earlier.size
    and (set == earlier.size or earlier[set].revision >= revision)
    and every before in 0..set { earlier[before].revision < revision }
}

// The sheet is the draft's page in the next set, with its marks turned from revisions into sets.
pub spec fn is_issue_of(sheet: Sheet, page: Page, earlier: [Release]) -> Bool {
  sheet.set == earlier.size
    and sheet.lines.size == page.lines.size
    and every at, line in sheet.lines {
      drafted = page.lines[at]
      line == Line { ..drafted, changed_in: line.changed_in }
        and is_first_with(line.changed_in, drafted.changed_in, earlier)
    }
}

// A line that the draft marks as changed since some set is marked above that set, in the same
// place.
pub spec fn keeps_marks(sheet: Sheet, page: Page, earlier: [Release]) -> Bool {
  every held in 0..earlier.size {
    every at, line in page.lines {
      if every set in 0..=held { earlier[set].revision < line.changed_in } {
        sheet.lines.get(at) is some(printed) and printed.changed_in > held
      }
    }
  }
}

// Whether a reader's copy has these words, on this locked page or one of its lettered pages.
spec fn has_words(had: SetCopy, locked: Size, text: Text, scene: Text?) -> Bool {
  any number, sheet in had {
    number.locked == locked
      and any line in sheet.lines { line.text == text and line.scene == scene }
  }
}

// Each line of text is marked above `held`, or else the reader's copy of that locked page has it.
spec fn marks_news(had: SetCopy, locked: Size, lines: [Line], held: Int) -> Bool {
  every line in lines {
    is_filler(line) or line.changed_in > held or has_words(had, locked, line.text, line.scene)
  }
}

// The rest is only here to be proved. A reader holds the set `held`, whose copy is `had`. If the
// draft marks what's new to them, and so did the last set, then so does the next, even on a sheet
// that it doesn't reissue.
pub fn changed_lines_stay_marked(
  had: SetCopy,
  held: Size,
  last: SetCopy,
  draft: Draft,
  earlier: [Release],
) -> ProofOnly<Bool> {
  proved require held < earlier.size
  proved require every set in 0..held { earlier[set].revision <= earlier[held].revision }
  proved require every number, page in draft {
    marks_news(had, number.locked, page.lines, earlier[held].revision)
  }

  proved require last == had
    or every number, sheet in last { marks_news(had, number.locked, sheet.lines, held) }

  claim result

  next = release.next_copy(last, draft, earlier)
  proof_only(every number, sheet in next { marks_news(had, number.locked, sheet.lines, held) })
}

// If a locked page has changed at all, none of its new marks is left on a sheet that isn't sent.
pub fn new_marks_are_sent(
  last: SetCopy,
  draft: Draft,
  earlier: [Release],
  number: PageNumber,
  at: Size,
) -> ProofOnly<Bool> {
  proved require not reads_as_before(last, draft, number.locked)
  proved require draft.get(number) is some(page)
    and page.lines.get(at) is some(line)
    and is_unreleased(line.changed_in, earlier)
  proved require every _, sheet in last { sheet.set < earlier.size }
  proved require is_marked_below(last, earlier.size)
  claim result

  swap = release.swap_between(last, release.next_copy(last, draft, earlier))
  proof_only(
    swap.insert.get(number) is some(sent) and sent.lines.get(at)?.changed_in == earlier.size
  )
}

spec fn has_same_sheets(had: SetCopy, now: SetCopy, locked: Size) -> Bool {
  every number: PageNumber {
    if number.locked == locked { now.get(number) == had.get(number) }
  }
}

// The copy's locked page reads as the draft's does, and each line that the draft marks above the
// revision `since` is marked above the set `held`.
spec fn shows_changes(now: SetCopy, draft: Draft, locked: Size, held: Int, since: Int) -> Bool {
  reads_as_before(now, draft, locked) and every number, page in draft {
    number.locked != locked or every at, line in page.lines {
      line.changed_in <= since
        or (now.get(number) is some(sheet)
          and sheet.lines.get(at) is some(printed)
          and printed.changed_in > held)
    }
  }
}

// A reader holds the set `held`, whose copy is `had`, and has missed a set for each of these
// drafts. Each locked page is then just as they have it, or else shows all that one of those drafts
// marks since their set. The draft's marks cover cuts and repeats, as promises.stet shows.
pub fn marks_outlast_later_sets(
  had: SetCopy,
  held: Size,
  missed: [Draft],
  releases: [Release],
  locked: Size,
) -> ProofOnly<Bool> {
  proved require held + missed.size < releases.size
  proved require every set in 0..held { releases[set].revision <= releases[held].revision }
  claim result

  since = releases[held].revision
  var now = copy had
  for index, draft in missed {
    invariant has_same_sheets(had, now, locked)
      or any i in 0..index { shows_changes(now, missed[i], locked, held, since) }

    now = release.next_copy(now, draft, releases[..held + 1 + index])
  }

  proof_only(
    has_same_sheets(had, now, locked)
      or any draft in missed { shows_changes(now, draft, locked, held, since) }
  )
}
