// What the crew holds once a set is released, and the swap from one set's copy to another's.
import time
import ./binder { Binder, Page }
import ./numbering { PageNumber, SetNumber }
import ./set_rules
import ./sheets { Line }
import ./swaps { Swap }
import ./typeset { Revision }

// When a set went out, and of which revision. A script's releases are listed in the order of their
// sets, so an index is a set's number.
pub data Release { date: time.Date, revision: Revision }

// `set` is the one that last issued the sheet. Its lines' marks are sets too, and not revisions.
pub data Sheet { set: SetNumber, lines: List<Line> }

// Both of these are in the order of their pages. A draft is the script at its latest revision.
pub type SetCopy = Map<PageNumber, Sheet>
pub type Draft = Map<PageNumber, Page>

// Data from before PAGE OMITTED may have a sheet with only a cut's empty line. A set prints it
// anew, and set 0 even clears its mark, so it gets the notice that any new sheet would.
pub fn draft_of(binder: Binder) -> Draft {
  claim every number: PageNumber {
    set_rules.is_ready(binder.slot(number).lines, result.get(number)?.lines)
  }

  var draft = binder.pages()
  for _, edit page in draft { page.lines = sheets.with_notice_if_blank(page.lines) }
  draft
}

// Returns the copy of the set that follows those in `earlier`. `last` is the copy of the last one.
pub fn next_copy(last: SetCopy, draft: Draft, earlier: [Release]) -> SetCopy {
  // It has the draft's sheets and no others, with the same words.
  claim every number: PageNumber { result.has(number) == draft.has(number) }
  claim every number, page in draft {
    result.get(number) is some(sheet) and set_rules.same_words(sheet.lines, page.lines)
  }

  // Where a locked page has changed, the holder of any earlier set sees all that the draft marks.
  claim every number, page in draft {
    set_rules.reads_as_before(last, draft, number.locked)
      or (result.get(number) is some(sheet) and set_rules.keeps_marks(sheet, page, earlier))
  }

  // No mark is of a set that's still to come.
  claim if set_rules.is_marked_below(last, earlier.size) {
    set_rules.is_marked_below(result, earlier.size + 1)
  }

  // Each of them is issued if it's due, and otherwise stays exactly as it was.
  claim every number, page in draft {
    if set_rules.is_due(last, draft, number, earlier) {
      result.get(number) is some(sheet) and set_rules.is_issue_of(sheet, page, earlier)
    } else {
      result.get(number) == last.get(number)
    }
  }

  changed = changed_pages(last, draft)
  var next = SetCopy()
  for number, page in draft {
    fresh = issue(page, earlier)
    next[number] = if last.get(number) is some(held)
        and not (changed.has(number.locked) and replaces(fresh, held)) {
      held
    } else {
      fresh
    }
  }

  next
}

// The locked pages that have gained or lost a sheet, or have one that reads differently.
fn changed_pages(last: SetCopy, draft: Draft) -> Set<Size> {
  claim every locked: Size {
    result.has(locked) == not set_rules.reads_as_before(last, draft, locked)
  }

  var changed = Set<Size>()
  for number, page in draft {
    invariant every locked in changed { not set_rules.reads_as_before(last, draft, locked) }
    invariant every seen: PageNumber {
      if draft.has(seen) and not _rest.has(seen) and not changed.has(seen.locked) {
        set_rules.sheet_reads_as_before(last, draft, seen)
      }
    }

    is_same = last.get(number) is some(held) and reads_the_same(held.lines, page.lines)
    if not is_same { changed.add(number.locked) }
  }

  for number, _ in last {
    invariant every locked in changed { not set_rules.reads_as_before(last, draft, locked) }
    invariant every seen: PageNumber {
      if (draft.has(seen) or not _rest.has(seen)) and not changed.has(seen.locked) {
        set_rules.sheet_reads_as_before(last, draft, seen)
      }
    }

    if not draft.has(number) { changed.add(number.locked) }
  }

  changed
}

// A sheet whose words are the same may still have the only mark of a cut or a repeated line.
fn replaces(fresh: Sheet, held: Sheet) -> Bool {
  if not reads_the_same(held.lines, fresh.lines) { return true }
  for at, line in fresh.lines {
    if line.changed_in > held.lines[at].changed_in { return true }
  }

  false
}

fn reads_the_same(had: [Line], now: [Line]) -> Bool {
  claim result == set_rules.same_words(had, now)

  if had.size != now.size { return false }
  for at, line in now {
    if line.text != had[at].text or line.scene != had[at].scene { return false }
  }

  true
}

// Returns the sheet that the next set would issue for this page of the draft.
fn issue(page: Page, earlier: [Release]) -> Sheet {
  claim set_rules.is_issue_of(result, page, earlier)

  lines =
    page.lines.map(line => Line { ..line, changed_in: first_set_with(line.changed_in, earlier) })

  Sheet { set: earlier.size, lines }
}

// The set that's being released has every revision that the earlier ones lack.
fn first_set_with(revision: Revision, earlier: [Release]) -> SetNumber {
  earlier.find_where(release => release.revision >= revision) else earlier.size
}

pub fn swap_between(held: SetCopy, wanted: SetCopy) -> Swap<Sheet> {
  // Swapping turns the one copy into the other.
  claim every number: PageNumber {
    kept = if result.remove.has(number) { none } else { held.get(number) }
    wanted.get(number) == if result.insert.has(number) { result.insert.get(number) } else { kept }
  }

  // The reader has each sheet that they're told to remove, and none that they're sent. A new sheet
  // never goes in beside an old one with its number.
  claim every number in result.remove { held.has(number) }
  claim every number, sheet in result.insert {
    held.get(number) != sheet and result.remove.has(number) == held.has(number)
  }

  var swap = Swap<Sheet> {}
  for number, sheet in held {
    invariant swap.insert.is_empty() and every seen: PageNumber {
      swap.remove.has(seen)
        == (held.has(seen) and not _rest.has(seen) and wanted.get(seen) != held.get(seen))
    }

    if wanted.get(number) != sheet { swap.remove.add(number) }
  }

  for number, sheet in wanted {
    invariant every seen: PageNumber {
      differs = wanted.get(seen) != held.get(seen)
      swap.remove.has(seen) == (differs and held.has(seen))
        and swap.insert.get(seen)
          == if differs and not _rest.has(seen) { wanted.get(seen) } else { none }
    }

    if held.get(number) != sheet { swap.insert[number] = sheet }
  }

  swap
}
