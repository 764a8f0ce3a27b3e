// These tests break each rule in `State.rules` on purpose. The routes never do, so nothing else
// would notice if a rule were weakened or removed.

// Returns the rule that this edit breaks, starting from a State that has the script "s". Its
// crew has one member in each role, whose id is the role's name.
fn broken_rule(user_id: Str, make_edit: fn(edit State)) -> Text? {
  var before = State {}
  before.covers.put("s", Private("s", Cover { title: "Tide" }))
  for role in Role.all { before.seats.put(("s", role.name), role) }
  var after = copy before, tx = saved_state.fake_tx(user_id, Moment.epoch())
  make_edit(edit after)
  saved_state.run_rules(before, after, edit tx)
  tx.broken_rule.map(broken => "{broken.text()}")
}

test "a script is never removed or given to another crew" {
  rule = "a script is never removed or given to another crew"
  cover = Cover { title: "Ebb" }
  expect broken_rule("coordinator", state => state.covers.put("t", Private("t", cover))) is none
  expect broken_rule("coordinator", state => state.covers.put("s", Private("t", cover))) == rule
  expect broken_rule("coordinator", state => state.covers.remove("s")) == rule
}

test "only a coordinator changes the crew" {
  expect broken_rule("coordinator", state => state.seats.put(("s", "new"), :crew)) is none
  member = each("writer", "assistant_director", "crew", "stranger")
  expect broken_rule(member, state => state.seats.put(("s", member), :coordinator))
    == "only a coordinator changes the crew"
}

test "a crew has at most 2,000 people" {
  expect broken_rule("coordinator", state => hire(edit state, 1_996)) is none
  expect broken_rule("coordinator", state => hire(edit state, 1_997)) == "The crew is full."
}

fn hire(edit state: State, count: Int) {
  for i in 0..count { state.seats.put(("s", "extra {i}"), :crew) }
}
