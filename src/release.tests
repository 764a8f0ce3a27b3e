import ./reader { describe_swap }
import ./script

// Locked page 12 and its lettered pages, as they're released again and again.
data Office { releases: List<Release> = [], last: SetCopy = Map() }

fn line(text: Str, changed_in: Revision = 0) -> Line { Line { text, changed_in } }

// Returns what to swap since the last set.
fn Office.release(edit self, revision: Revision, paper: [List<Line>]) -> Text {
  var draft = Draft()
  for spill, lines in paper {
    draft[PageNumber { locked: 12, spill }] = Page { revision, lines }
  }

  next = next_copy(@last, draft, @releases)
  swap = swap_between(@last, next)
  @last = next
  @releases.push(Release { date: time.Date { year: 2027, month: 1, day: 7 }, revision })
  describe_swap(swap.labels_to_remove(), swap.labels_to_insert())
}

fn Office.marks(self) -> List<Int> {
  @last.values().flat_map(sheet => sheet.lines.map(it => Int(it.changed_in)))
}

test "a mark becomes the first set that includes its revision" {
  var office = Office {}
  expect office.release(2, [[line("a"), line("b", 2)]]) == "+12"
  expect office.marks() == [0, 0]

  _ = office.release(5, [[line("a"), line("b", 2), line("c", 3), line("d", 5)]])
  _ = office.release(6, [[line("a"), line("b", 2), line("c", 3), line("d", 5), line("e", 6)]])
  expect office.marks() == [0, 0, 1, 1, 2]
}

test "a page that reads as it did stays, whatever its marks and its paragraphs' ids" {
  var office = Office {}
  _ = office.release(0, [[line("a")], [line("b")]])
  expect office.release(2, [[line("a", 2)], [Line { text: "b", paragraph: 7 }]]) == ""

  // Once the locked page changes, 12 goes out for the mark that it lacks.
  expect office.release(3, [[line("a", 2)], [line("c", 3)]]) == "-12 -12A +12 +12A"
  expect office.marks() == [1, 2]
}

test "a scene's number and a break are part of how a page reads" {
  var office = Office {}
  _ = office.release(0, [[line("a"), line("b")]])
  expect office.release(1, [[line("a")], [line("b")]]) == "-12 +12 +12A"
  expect office.release(2, [[line("a")], [Line { text: "b", scene: "3" }]]) == "-12A +12A"
}

test "a sheet with the same words is issued for its mark, if its locked page has changed" {
  var office = Office {}
  _ = office.release(0, [[line("a"), line("")], [line("b")], [line("c")]])
  expect office.release(1, [[line("a"), line("", 1)], [line("b")]]) == "-12 -12B +12"
  expect office.marks() == [0, 1, 0]
}

test "a blank sheet from older data goes out as PAGE OMITTED" {
  var binder = Binder {}, printed = script.Printed()
  printed[12] = [[line("", 1), line(""), line("a")], [line("", 2)], [line("b")]]
  binder.file(printed, 2)
  expect draft_of(binder).values().map(page => page.lines)
    == [printed[12][0], [line("PAGE OMITTED", 2)], printed[12][2]]
}

test "a sheet is issued if a newer line with the same words takes its line's place" {
  older = Line { text: "b", paragraph: 1 }

  // It may be the same paragraph's.
  newer = Line { text: "b", paragraph: each(1, 2), changed_in: 1 }
  var office = Office {}
  _ = office.release(0, [[line("a")], [older]])
  _ = office.release(1, [[line("a"), newer], [older]])
  expect office.release(2, [[line("c", 2)], [newer], [Line { ..older, text: "d", changed_in: 2 }]])
    == "-12 -12A +12 +12A +12B"
  expect office.marks() == [2, 1, 2]
}

test "a repeat keeps its mark beside a line that was cut and typed again" {
  (first, retyped, repeat) = (
    Line { text: "b", paragraph: 1 },
    Line { text: "b", paragraph: 2, changed_in: 1 },
    Line { text: "b", paragraph: 3, changed_in: 2 },
  )

  var office = Office {}
  _ = office.release(0, [[line("a")], [first]])
  _ = office.release(1, [[line("a")], [retyped]])
  _ = office.release(2, [[line("a"), repeat], [retyped]])
  _ = office.release(3, [[line("c", 3)], [repeat], [retyped]])
  expect office.marks() == [3, 2, 1]
}

test "a sheet stays if its marks would only be earlier ones" {
  var office = Office {}
  _ = office.release(0, [[line("a")], [line("b")]])
  _ = office.release(1, [[line("a")], [line("c", 1)]])
  expect office.release(2, [[line("d", 2)], [line("c")]]) == "-12 +12"
  expect office.marks() == [2, 1]
}
