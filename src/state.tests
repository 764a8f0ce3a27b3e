// These tests break each rule in `State.rules` on purpose. The routes never do, so nothing else
// would notice if a rule were weakened or removed.

// Returns the rule that this edit breaks, starting from a State that has the script "s".
fn broken_rule(user_id: Str, make_edit: fn(edit State)) -> Text? {
  var before = State {}
  before.covers.put("s", Private("s", Cover { title: "Tide" }))
  var after = copy before, tx = saved_state.fake_tx(user_id, Moment.epoch())
  make_edit(edit after)
  saved_state.run_rules(before, after, edit tx)
  tx.broken_rule.map(broken => "{broken.text()}")
}

test "a script is never removed or given to another crew" {
  rule = "a script is never removed or given to another crew"
  cover = Cover { title: "Ebb" }
  expect broken_rule("cora", state => state.covers.put("t", Private("t", cover))) is none
  expect broken_rule("cora", state => state.covers.put("s", Private("t", cover))) == rule
  expect broken_rule("cora", state => state.covers.remove("s")) == rule
}
