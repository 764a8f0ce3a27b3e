// Splits paragraphs of these heights, and returns each sheet's height. A height of 0 stands for a
// heading of one line.
fn heights_of_sheets(heights: [Size]) -> List<Int> {
  var lines = List<Line>()
  for id, height in heights {
    if id > 0 { lines.push(spacing) }
    if height == 0 {
      lines.push(Line { text: "INT. HUT", paragraph: id, scene: "1" })
    }

    lines.grow_by(height, Line { text: "She waits.", paragraph: id })
  }

  split(lines).map(sheet => sheet.size)
}

test "a paragraph that doesn't fit moves whole to the next sheet" {
  expect heights_of_sheets([50, 4]) == [55]
  expect heights_of_sheets([50, 5]) == [50, 5]
  expect heights_of_sheets([50, 4, 1]) == [55, 1]
}

test "a heading stays with its scene's first paragraph" {
  expect heights_of_sheets([50, 0, 2]) == [55]
  expect heights_of_sheets([50, 0, 3]) == [50, 5]
  expect heights_of_sheets([53, 0, 0, 3]) == [55, 5]
}

test "only a paragraph that's too long for a sheet is split" {
  expect heights_of_sheets([2, 55, 2]) == [2, 55, 2]
  expect heights_of_sheets([2, 120, 2]) == [2, 55, 55, 13]
}
