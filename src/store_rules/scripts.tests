fn create(edit state: State, count: Int) {
  for i in 0..count { state.scripts.put("{i}", Private("{i}", record)) }
}

test "a script is never removed or given to another crew" {
  rule = "a script is never removed or given to another crew"
  expect broken_rule("coordinator", state => state.scripts.put("t", Private("t", record))) is none
  expect broken_rule("coordinator", state => state.scripts.put("s", Private("t", record))) == rule
  expect broken_rule("coordinator", state => state.scripts.remove("s")) == rule
}

test "a member creates at most 1,000 scripts" {
  expect broken_rule("coordinator", state => create(edit state, 999)) is none
  expect broken_rule("coordinator", state => create(edit state, 1_000))
    == "You have created too many scripts."
}

test "only its editors change a script" {
  for editor in ["coordinator", "writer", "assistant_director"] {
    expect broken_rule(editor, state => revise(edit state, [0, 1], [second])) is none
  }

  expect broken_rule(each("crew", "stranger"), state => revise(edit state, [0, 1], [second]))
    == "only its editors change a script"
}

test "nobody else changes a script's pages or its title either" {
  (member, rule) = (each("crew", "stranger"), "only its editors change a script")
  expect broken_rule(member, state => reprint(edit state, changed_in: 1, latest: 1)) == rule

  retitled = Private("s", ScriptRecord { ..record, title: "Ebb", order: [0] })
  expect broken_rule(member, state => state.scripts.put("s", retitled)) == rule
}
