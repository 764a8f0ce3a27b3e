// Promises that a set hides no change from the crew. Nothing calls these, since they're only here
// to be proved. Each says something that the other two don't:
// - `marks_outlast_later_sets` is the main one. A locked page that has changed still has the
//   draft's marks, cuts and repeats included, after any number of sets.
// - `new_marks_are_sent` is about the swap, where the others are about the copy. A new mark is on a
//   sheet that's sent, and has exactly the new set's number.
// - `changed_lines_stay_marked` is about words, where the others are about places. A line with no
//   new mark has words that the reader's own copy has.
import ../numbering { PageNumber }
import ../page_text { is_filler }
import ../release { Draft, Release, SetCopy }
import ../set_rules { is_marked_below, reads_as_before }
import ../sheets { Line }

// A reader holds the set `held`, whose copy is `had`, and has missed a set for each of these
// drafts. Each locked page is then just as they have it, or else shows all that one of those drafts
// marks since their set. The draft's marks cover cuts and repeats, as draft_marks.stet shows.
pub fn marks_outlast_later_sets(
  had: SetCopy,
  held: Size,
  missed: [Draft],
  releases: [Release],
  locked: Size,
) -> ProofOnly<Bool> {
  proved require held + missed.size < releases.size
  proved require every set in 0..held { releases[set].revision <= releases[held].revision }
  claim result

  since = releases[held].revision
  var now = copy had
  for index, draft in missed {
    invariant has_same_sheets(had, now, locked)
      or any i in 0..index { shows_changes(now, missed[i], locked, held, since) }

    now = release.next_copy(now, draft, releases[..held + 1 + index])
  }

  proof_only(
    has_same_sheets(had, now, locked)
      or any draft in missed { shows_changes(now, draft, locked, held, since) }
  )
}

spec fn has_same_sheets(had: SetCopy, now: SetCopy, locked: Size) -> Bool {
  every number: PageNumber {
    if number.locked == locked { now.get(number) == had.get(number) }
  }
}

// The copy's locked page reads as the draft's does, and each line that the draft marks above the
// revision `since` is marked above the set `held`.
spec fn shows_changes(now: SetCopy, draft: Draft, locked: Size, held: Int, since: Int) -> Bool {
  reads_as_before(now, draft, locked) and every number, page in draft {
    number.locked != locked or every at, line in page.lines {
      line.changed_in <= since
        or (now.get(number) is some(sheet)
          and sheet.lines.get(at) is some(printed)
          and printed.changed_in > held)
    }
  }
}

// If a locked page has changed at all, none of its new marks is left on a sheet that isn't sent.
pub fn new_marks_are_sent(
  last: SetCopy,
  draft: Draft,
  earlier: [Release],
  number: PageNumber,
  at: Size,
) -> ProofOnly<Bool> {
  proved require not reads_as_before(last, draft, number.locked)
  proved require draft.get(number) is some(page)
    and page.lines.get(at) is some(line)
    and is_unreleased(line.changed_in, earlier)
  proved require every _, sheet in last { sheet.set < earlier.size }
  proved require is_marked_below(last, earlier.size)
  claim result

  swap = release.swap_between(last, release.next_copy(last, draft, earlier))
  proof_only(
    swap.insert.get(number) is some(sent) and sent.lines.get(at)?.changed_in == earlier.size
  )
}

// No set has included this revision yet.
spec fn is_unreleased(revision: Int, earlier: [Release]) -> Bool {
  every release in earlier { release.revision < revision }
}

// A reader holds the set `held`, whose copy is `had`. If the draft marks what's new to them, and so
// did the last set, then so does the next, even on a sheet that it doesn't reissue.
pub fn changed_lines_stay_marked(
  had: SetCopy,
  held: Size,
  last: SetCopy,
  draft: Draft,
  earlier: [Release],
) -> ProofOnly<Bool> {
  proved require held < earlier.size
  proved require every set in 0..held { earlier[set].revision <= earlier[held].revision }
  proved require every number, page in draft {
    marks_news(had, number.locked, page.lines, earlier[held].revision)
  }

  proved require last == had
    or every number, sheet in last { marks_news(had, number.locked, sheet.lines, held) }

  claim result

  next = release.next_copy(last, draft, earlier)
  proof_only(every number, sheet in next { marks_news(had, number.locked, sheet.lines, held) })
}

// Whether a reader's copy has these words, on this locked page or one of its lettered pages.
spec fn has_words(had: SetCopy, locked: Size, text: Text, scene: Text?) -> Bool {
  any number, sheet in had {
    number.locked == locked
      and any line in sheet.lines { line.text == text and line.scene == scene }
  }
}

// Each line of text is marked above `held`, or else the reader's copy of that locked page has it.
spec fn marks_news(had: SetCopy, locked: Size, lines: [Line], held: Int) -> Bool {
  every line in lines {
    is_filler(line) or line.changed_in > held or has_words(had, locked, line.text, line.scene)
  }
}
