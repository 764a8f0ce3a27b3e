test "a paragraph keeps its page and its scene" {
  rule = "a paragraph keeps its page and its scene"
  moved = each(
    Paragraph { ..heading, page: 2 },
    Paragraph { ..heading, scene: "2" },
    Paragraph { ..heading, is_heading: false },
  )

  expect broken_rule("coordinator", state => state.paragraphs.put(("s", 0), Private("s", moved)))
    == rule
  expect broken_rule("coordinator", state => state.paragraphs.remove(("s", 0))) == rule
}

test "an omitted scene stays omitted" {
  restored = Private("s", Paragraph { ..heading, body: :cut })
  expect broken_rule("coordinator", state => state.paragraphs.put(("s", 0), restored))
    == "an omitted scene stays omitted"
}

test "a script can't have two scenes with the same number" {
  var state = State {}
  state.paragraphs.put(("s", 0), Private("s", heading))
  expect state.paragraphs.has_conflict(("s", 1), Private("s", heading))
  expect not state.paragraphs.has_conflict(("t", 0), Private("t", heading))
}
