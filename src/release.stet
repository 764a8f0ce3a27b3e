// What the crew holds once a set is released, and the swap from one set's copy to another's.
import time
import ./binder { Binder, Page }
import ./numbering { PageNumber, SetNumber }
import ./sheets { Line }
import ./typeset { Revision }

// When a set went out, and of which revision. A script's releases are listed in the order of their
// sets, so an index is a set's number.
pub data Release { date: time.Date, revision: Revision }

// `set` is the one that last issued the sheet. Its lines' marks are sets too, and not revisions.
pub data Sheet { set: SetNumber, lines: List<Line> }

// Both of these are in the order of their pages. A draft is the script at its latest revision.
pub type SetCopy = Map<PageNumber, Sheet>
pub type Draft = Map<PageNumber, Page>

// Data from before PAGE OMITTED may have a sheet with only a cut's empty line. A set prints it
// anew, and set 0 even clears its mark, so it gets the notice that any new sheet would.
pub fn draft_of(binder: Binder) -> Draft {
  var draft = binder.pages()
  for _, edit page in draft {
    if page.lines.size == 1 and page.lines[0].text.is_empty() {
      page.lines[0].text = "PAGE OMITTED"
    }
  }

  draft
}

// Returns the copy of the set that follows those in `earlier`. `last` is the copy of the last one.
pub fn next_copy(last: SetCopy, draft: Draft, earlier: [Release]) -> SetCopy {
  changed = changed_pages(last, draft)
  var next = SetCopy()
  for number, page in draft {
    fresh = issue(page, earlier)
    next[number] = if last.get(number) is some(held)
        and not (changed.has(number.locked) and replaces(fresh, held)) {
      held
    } else {
      fresh
    }
  }

  next
}

// The locked pages that have gained or lost a sheet, or have one that reads differently.
fn changed_pages(last: SetCopy, draft: Draft) -> Set<Size> {
  var changed = Set<Size>()
  for number, page in draft {
    is_same = last.get(number) is some(held) and reads_the_same(held.lines, page.lines)
    if not is_same { changed.add(number.locked) }
  }

  for number, _ in last {
    if not draft.has(number) { changed.add(number.locked) }
  }

  changed
}

// A sheet whose words are the same may still have the only mark of a cut on its locked page.
fn replaces(fresh: Sheet, held: Sheet) -> Bool {
  not reads_the_same(held.lines, fresh.lines)
    or fresh.lines.any(line => line.changed_in == fresh.set)
}

fn reads_the_same(had: [Line], now: [Line]) -> Bool {
  if had.size != now.size { return false }
  for at, line in now {
    if line.text != had[at].text or line.scene != had[at].scene { return false }
  }

  true
}

fn issue(page: Page, earlier: [Release]) -> Sheet {
  lines =
    page.lines.map(line => Line { ..line, changed_in: first_set_with(line.changed_in, earlier) })

  Sheet { set: earlier.size, lines }
}

// The set that's being released has every revision that the earlier ones lack.
fn first_set_with(revision: Revision, earlier: [Release]) -> SetNumber {
  earlier.find_where(release => release.revision >= revision) else earlier.size
}

// A reader takes out the sheets in `remove`, and then puts in those in `insert`.
pub data SetSwap { remove: Set<PageNumber> = Set(), insert: SetCopy = Map() }

pub fn swap_between(held: SetCopy, wanted: SetCopy) -> SetSwap {
  var swap = SetSwap {}
  for number, sheet in held {
    if wanted.get(number) != sheet { swap.remove.add(number) }
  }

  for number, sheet in wanted {
    if held.get(number) != sheet { swap.insert[number] = sheet }
  }

  swap
}
