test "a page changes only in a new revision" {
  rule = "a page changes only in a new revision"
  expect broken_rule("writer", state => reprint(edit state, changed_in: 1, latest: 1)) is none
  expect broken_rule("writer", state => reprint(edit state, changed_in: 0, latest: 1)) == rule
  expect broken_rule("writer", state => reprint(edit state, changed_in: 1, latest: 0)) == rule
  expect broken_rule("writer", state => reprint(edit state, changed_in: 0, latest: 0)) == rule
}

test "a paragraph changes only in a new revision" {
  rule = "a paragraph changes only in a new revision"
  expect rule_broken_by_revision([0, 1], [second]) is none
  expect rule_broken_by_revision([0, 1], [Paragraph { ..second, changed_in: each(0, 2) }]) == rule
  expect broken_rule("writer", state => state.paragraphs.put(("s", 1), Private("s", second)))
    == rule
}
