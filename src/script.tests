import ./samples { locked }

test "locking numbers the scenes and pages from 1" {
  script = locked([[30, 20], [10], [], [45]])
  expect script.paragraphs.map(paragraph => (paragraph.scene[..], paragraph.page))
    == [("1", 1), ("1", 1), ("1", 1), ("2", 2), ("2", 2), ("3", 2), ("4", 3), ("4", 3)]
}

test "a paragraph that's longer than a page runs on to a lettered page" {
  printed = locked([[10, 60, 10, 50]]).print_touched_pages()
  expect printed.map((page, sheets) => (page, sheets.size)) == [(1, 1), (2, 2), (3, 1)]
}

type Height = Size where 1 <= it <= 53

test "otherwise a script that has just been locked has no lettered pages" (
  scenes: List<List<Height>>,
) {
  script = locked(scenes.map(heights => heights.map(height => Size(height))))
  printed = script.print_touched_pages()
  expect printed.keys() == List.filled_by(printed.size, index => Size(index + 1))
  for _, sheets in printed {
    expect sheets.size == 1 and sheets[0].all(line => line.changed_in == 0)
  }
}
