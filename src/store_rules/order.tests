const out_of_order = "a script reads in order"

test "the reading order holds each paragraph once" {
  expect rule_broken_by_revision([1, 0], [second]) is none
  orders: List<List<Size>> = [[], [0], [0, 0], [0, 2], [0, 1, 1]]
  for order in orders {
    expect rule_broken_by_revision(order, [second]) == out_of_order
  }

  // Loading a script takes a paragraph's id from its place among the rows.
  skipping_an_id = broken_rule("writer", state => {
    revise(edit state, [0, 1], [])
    state.paragraphs.put(("s", 2), Private("s", second))
  })

  expect skipping_an_id == out_of_order
}

test "a scene's paragraphs follow its heading, and are omitted along with it" {
  passage = Paragraph { ..second, is_heading: false }
  expect rule_broken_by_revision([0, 1, 2], [second, passage]) is none
  orders: List<List<Size>> = [[0, 2, 1], [1, 0, 2], [2, 1, 0]]
  for order in orders {
    expect rule_broken_by_revision(order, [second, passage]) == out_of_order
  }

  expect rule_broken_by_revision([0, 1, 2], [second, Paragraph { ..passage, body: :cut }])
    == out_of_order
}

test "the order is checked even if a revision adds no paragraph" {
  standing = Paragraph { ..second, body: :cut }
  passage = Paragraph { ..standing, is_heading: false }
  revisions: List<(List<Size>, script.Body, Text?)> = [
    ([0, 1, 2], :cut, none),
    ([0, 2, 1], :cut, out_of_order),
    ([0, 1, 2], :omitted, out_of_order),
  ]

  for (order, body, rule) in revisions {
    broken = broken_rule_after(
      state => revise(edit state, [0, 1, 2], [standing, passage]),
      "writer",
      state => {
        state.scripts.put("s", Private("s", ScriptRecord { ..record, revision: 2, order }))
        state.paragraphs.put(("s", 2), Private("s", Paragraph { ..passage, body, changed_in: 2 }))
      },
    )

    expect broken == rule
  }
}

test "locked pages start at 1, and never run backward or skip a number" {
  (on_page_2, third) = (Paragraph { ..second, page: 2 }, Paragraph { ..second, scene: "3" })
  expect rule_broken_by_revision([0, 1], [on_page_2]) is none
  expect rule_broken_by_revision([0, 1, 2], [on_page_2, third]) == out_of_order
  expect rule_broken_by_revision([0, 1], [Paragraph { ..second, page: 3 }]) == out_of_order
  expect rule_broken_by_revision([1, 0], [Paragraph { ..second, page: 0 }]) == out_of_order
}
