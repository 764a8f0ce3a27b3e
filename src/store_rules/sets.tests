fn rule_broken_after_sets(count: Int, user_id: Str, make_edit: fn(edit State)) -> Text? {
  broken_rule_after(state => {
    for set in 0..count { add_set(edit state, set) }
  }, user_id, make_edit)
}

fn changes_a_set(make_edit: fn(edit State)) -> Bool {
  rule_broken_after_sets(2, "coordinator", make_edit) == "a released set never changes"
}

test "a released set can't be removed or redated, nor lose, gain or change a sheet" {
  set = each(0, 1)
  redated = Release { ..white, date: white.date.with_day(8) }
  expect changes_a_set(state => state.sets.remove(("s", set)))
  expect changes_a_set(state => state.sets.put(("s", set), Private("s", redated)))
  expect changes_a_set(state => state.sheet_changes.remove(("s", page_1, set)))
  expect changes_a_set(state => add_sheet(edit state, page_1a, set))
  expect changes_a_set(state => {
    add_set(edit state, 2)
    state.sheet_changes.put(("s", page_1, set), Private("s", SheetChange { lines: none }))
  })
}

test "a new set takes the next number, and its rows are its own script's" {
  expect rule_broken_after_sets(2, "coordinator", state => add_set(edit state, 2)) is none
  expect changes_a_set(state => add_set(edit state, each(-1, 3)))
  expect changes_a_set(state => add_sheet(edit state, page_1, 2))
  expect changes_a_set(state => state.sets.put(("s", 2), Private("t", white)))
  expect changes_a_set(state => {
    add_set(edit state, 2)
    add_sheet(edit state, page_1a, 2, owner: "t")
  })
}

test "only a coordinator releases a set" {
  member = each("writer", "assistant_director", "crew", "stranger")
  expect broken_rule(member, state => add_set(edit state, 0)) == "only a coordinator releases a set"
}

test "a set is of the latest revision" {
  revision = each(0, 1, 2)
  broken = broken_rule_after(
    state => revise(edit state, [0], []),
    "coordinator",
    state => state.sets.put(("s", 0), Private("s", Release { ..white, revision })),
  )

  expect (broken == "a set is of the latest revision") == (revision != 1)
}

test "a script has at most 200 sets" {
  expect rule_broken_after_sets(199, "coordinator", state => add_set(edit state, 199)) is none
  expect rule_broken_after_sets(200, "coordinator", state => add_set(edit state, 200))
    == "a script has at most 200 sets"
}
