import ./binder { Binder }
import ./samples { adding_scene, block, cutting, heading, inserting, locked, omitting, rewriting }

// Page 1 is full, with paragraphs 0 to 3. Page 2 has scene 2, with paragraphs 4 and 5.
fn two_pages() -> Script { locked([[2, 2, 47], [5]]) }

const merged: Outcome = :merged([])

test "edits to different paragraphs merge, whatever their base" {
  var script = two_pages()
  expect merge(edit script, 0, [rewriting(1, block("b", 2))]) == [merged]
  expect merge(edit script, 0, [rewriting(2, block("c", 2)), cutting(5)]) == [merged, merged]
  expect script.revision == 2
  expect script.paragraphs[1].content() == block("b", 2)
  expect script.paragraphs[2].content() == block("c", 2)
}

test "a change to a paragraph that has changed clashes, and the rest of its edit merges" {
  var script = two_pages()
  _ = merge(edit script, 0, [each(rewriting(1, block("b", 2)), cutting(1))])
  first = script.paragraphs[1]
  expect merge(edit script, 0, [rewriting(1, block("c", 2)), rewriting(2, block("c", 2))])
    == [:clashed, merged]
  expect script.paragraphs[1] == first

  expect merge(edit script, 1, [rewriting(1, block("c", 2))]) == [merged]
  expect merge(edit script, 2, [cutting(1)]) == [:clashed]
  expect script.revision == 3
}

test "making the same change as someone else isn't a clash, or a revision" {
  var script = two_pages()
  change = each(rewriting(1, block("b", 2)), cutting(1))
  expect merge(edit script, 0, [change]) == [merged]
  expect merge(edit script, 0, [change]) == [:unchanged]
  expect script.revision == 1
}

test "only a change that merged stops its edit from naming that paragraph again" {
  var script = two_pages()
  expect merge(edit script, 0, [
    rewriting(1, block("a", 2)),
    rewriting(1, block("b", 2)),
    rewriting(1, block("b", 2)),
  ]) == [:unchanged, merged, :unchanged]
  expect merge(edit script, 0, [rewriting(1, block("c", 2)), cutting(1)]) == [:clashed, :clashed]
}

test "a lettered page stays for the mark of a cut that has no room on its locked page" {
  var script = two_pages()
  _ = merge(edit script, 0, [inserting(3, [block("b", 1)])])
  _ = merge(edit script, 1, [cutting(6)])
  expect script.print_touched_pages()[1][1].map(line => (line.text[..], line.changed_in))
    == [("PAGE OMITTED", 2)]
}

test "a blank sheet that was already filed stays until an edit touches its locked page" {
  var script = two_pages(), binder = Binder {}
  _ = merge(edit script, 0, [inserting(3, [block("b", 1)])])
  _ = merge(edit script, 1, [cutting(6)])
  var printed = script.print_touched_pages()
  printed[1][1][0].text = ""
  binder.file(printed, 2)

  _ = merge(edit script, 2, [rewriting(5, block("b", 1))])
  binder.file(script.print_touched_pages(), 3)
  expect binder.swap_for(2).labels_to_insert() == ["2"]

  _ = merge(edit script, 3, [rewriting(1, block("b", 2))])
  binder.file(script.print_touched_pages(), 4)
  expect binder.swap_for(3).insert.map((number, page) => "{number.label()} {page.lines[0].text}")
    == ["1 INT. HUT - DAY", "1A PAGE OMITTED"]
}

// Page 2 starts with what's left of scene 1, so the sheet may be its first, its last or in between.
test "wherever text goes from, a sheet says PAGE OMITTED just if it has nothing else to say" {
  var script = locked([[53, 1], [1, 1, 1]])
  first = each(cutting(2), omitting("1"), rewriting(2, block("b", 55)))
  rest = [4, 5, 6].map(id => {
    height = each(0, 1, 52, 55, 109)
    if height == 0 { cutting(id) } else { rewriting(id, block("b", height)) }
  })

  _ = merge(edit script, 0, [first] + rest)
  for sheet in script.print_touched_pages()[2] {
    expect sheet.any(line => not line.text.is_blank())
    if sheet.any(line => line.text == "PAGE OMITTED") {
      expect sheet.map(line => line.changed_in) == [1]
    }
  }
}

test "insertions at one place are all kept, even after a paragraph that was cut" {
  var script = two_pages()
  _ = merge(edit script, 0, [cutting(1)])
  expect merge(edit script, 0, [inserting(1, [block("b", 1)])]) == [:merged([6])]
  expect merge(edit script, 0, [inserting(1, [block("c", 1)])]) == [:merged([7])]
  expect script.order == [0, 1, 7, 6, 2, 3, 4, 5]
}

test "extra text spills on to lettered pages, and the next locked page isn't touched" {
  var script = two_pages()
  _ = merge(edit script, 0, [
    rewriting(1, block("b", 20)),
    inserting(3, [block("c", 1)]),
    rewriting(2, block("d", 40)),
  ])
  printed = script.print_touched_pages()
  expect printed.keys() == [1] and printed[1].map(sheet => sheet.size) == [22, 40, 49]
}

test "a run of cut paragraphs leaves one marked line" {
  var script = two_pages()
  _ = merge(edit script, 0, [cutting(2)])
  _ = merge(edit script, 0, [cutting(1)])
  marks = script.print_touched_pages()[1][0].filter(line => line.changed_in > 0)
  expect marks.map(line => (line.text[..], line.changed_in)) == [("", 2)]
}

test "a locked page that loses all of its text stays, as a placeholder" {
  var script = locked([[50, 50, 50]])
  _ = merge(edit script, 0, [cutting(2)])
  expect script.print_touched_pages()[2][0].map(line => line.text) == ["PAGE OMITTED"]
}

test "a change that makes no sense is refused" {
  var script = two_pages()
  expect merge(edit script, 1, [cutting(1)]) fails Refused { reason: :unknown_revision, at: none }
  expect merge(edit script, 0, [cutting(6)]) fails Refused { reason: :unknown_paragraph, at: 0 }
  expect merge(edit script, 0, [cutting(0)]) fails Refused { reason: :heading_cut, at: 0 }
  expect merge(edit script, 0, [rewriting(0, block("b", 1))]) fails Refused {
    reason: :wrong_kind,
    at: 0,
  }

  expect merge(edit script, 0, [rewriting(1, heading("EXT. SHORE"))]) fails Refused {
    reason: :wrong_kind,
    at: 0,
  }

  expect merge(edit script, 0, [rewriting(1, block("b", 1)), cutting(1)]) fails Refused {
    reason: :changed_twice,
    at: 1,
  }
}

// The scene takes two ids: its heading's and an action's.
fn adding_pier(after: Str) -> Change { adding_scene(after, paragraphs: [block("n", 1)]) }

// Returns the page and the number of each scene, in reading order.
fn headings(script: Script) -> Text {
  paragraphs = script.order.map(id => script.paragraphs[id])
  paragraphs.filter(it => it.is_heading).map(it => "{it.page}:{it.scene}").join(" ")
}

test "a new scene takes a lettered number, on the page where the one before it ends" {
  var script = locked([[40, 40], [5]])
  _ = merge(edit script, 0, [adding_pier("1"), adding_pier("start"), adding_pier("2")])
  _ = merge(edit script, 0, [adding_pier("1")])
  expect headings(script) == "1:A1 1:1 2:A1A 2:1A 2:2 2:2A"
  expect merge(edit script, 0, [adding_pier("3")]) fails Refused { reason: :unknown_scene, at: 0 }
}

// Paragraph 6 and scene 1A are the edit's own, so these places are also inside each other's runs.
fn additions() -> List<Change> {
  [
    inserting(1, [block("b", 1)]),
    inserting(3, [block("b", 1)]),
    inserting(6, [block("b", 1)]),
    inserting(7, [block("b", 1)]),
    inserting(8, [block("b", 1)]),
  ] + ["start", "1", "1A", "2"].map(after => adding_pier(after))
}

type Addition = Size where it < 9

test "whatever one edit adds at one place reads in the order sent" (picks: List<Addition>) {
  var script = two_pages()
  changes = [inserting(3, [block("b", 1)]), adding_pier("1")] + picks.map(pick => additions()[pick])
  outcomes = merge(edit script, 0, changes)
  for addition in additions() {
    var sent = List<Size>()
    for at, outcome in outcomes {
      :merged(added) = outcome else panic("an addition wasn't merged")
      if changes[at] == addition { sent += added }
    }

    expect script.order.filter(id => sent.has(id)) == sent
  }
}

test "a later addition directly follows the one before it, ahead of what was put after that" {
  var script = two_pages()
  _ = merge(edit script, 0, [
    inserting(1, [block("b", 1)]),
    inserting(6, [block("c", 1)]),
    inserting(1, [block("d", 1)]),
  ])
  expect script.order == [0, 1, 6, 8, 7, 2, 3, 4, 5]

  // Paragraph 13 joins scene 1A, so the next scene comes after it.
  _ = merge(edit script, 1, [
    adding_pier("1"),
    adding_pier("1A"),
    inserting(10, [block("e", 1)]),
    adding_pier("1"),
  ])
  expect headings(script) == "1:1 1:1A 1:A1B 1:1B 2:2"
  expect script.order[7..] == [9, 10, 13, 14, 15, 11, 12, 4, 5]
}

test "an omitted scene keeps a placeholder, and its number isn't used again" {
  var script = two_pages()
  _ = merge(edit script, 0, [adding_pier("2")])
  _ = merge(edit script, 1, [omitting("2"), omitting("2A")])
  lines = script.print_touched_pages()[2][0].filter(line => not line.is_spacing())
  expect lines.map(line => "{line.scene else ""} {line.text} {line.changed_in}")
    == ["2 OMITTED 2", "2A OMITTED 2"]

  _ = merge(edit script, 2, [adding_pier("2"), adding_pier("2A")])
  expect headings(script) == "1:1 2:2 2:A2A 2:2A 2:2B"
}

test "an omitted scene keeps every page that it was on" {
  var script = locked([[50, 50, 10], [5]])
  _ = merge(edit script, 0, [omitting("1")])
  expect script.print_touched_pages().map((page, sheets) => "{page} {sheets[0][0].text}")
    == ["1 OMITTED", "2 PAGE OMITTED", "3 "]
}

test "omitting a scene clashes with work on it, whichever comes first" {
  work = each(rewriting(1, block("b", 1)), inserting(1, [block("b", 1)]))
  var script = two_pages()
  _ = merge(edit script, 0, [work])
  expect merge(edit script, 0, [omitting("1")]) == [:clashed]

  script = two_pages()
  _ = merge(edit script, 0, [omitting("1")])
  expect merge(edit script, 0, [work, omitting("1")]) == [:clashed, :unchanged]
  expect merge(edit script, 1, [work]) fails Refused { reason: :scene_omitted, at: 0 }
  expect merge(edit script, 1, [omitting("9")]) fails Refused { reason: :unknown_scene, at: 0 }
}

test "a heading stays with its scene's text when the first paragraph is cut" {
  var script = locked([[44], [1, 3]])
  _ = merge(edit script, 0, [cutting(3), rewriting(4, block("b", 8))])
  expect script.print_touched_pages()[1].map(sheet => sheet.size) == [46, 12]
}

type Height = Size where 1 <= it <= 60

// Scene 2 has paragraphs of these heights, some of them cut. It's tried at each place on its page.
test "no sheet ends with a heading whose scene goes on" (paragraphs: [(Height, Bool); 4]) {
  var script = locked([[1], []])
  for (height, is_cut) in paragraphs {
    id = script.paragraphs.size
    _ = merge(edit script, 0, [inserting(id - 1, [block("b", height)])])
    if is_cut { _ = merge(edit script, script.revision, [cutting(id)]) }
  }

  for above in 2..=55 {
    _ = merge(edit script, script.revision, [rewriting(1, block("a", above))])
    for sheet in script.print_touched_pages()[1] {
      ends_with_heading = sheet.last_where(line => not line.text.is_empty())?.scene is not none
      expect not ends_with_heading or paragraphs.all(((_, is_cut)) => is_cut)
    }
  }
}
