fn hire(edit state: State, count: Int) {
  for i in 0..count { state.seats.put(("s", "extra {i}"), :crew) }
}

test "only a coordinator changes the crew" {
  expect broken_rule("coordinator", state => state.seats.put(("s", "new"), :crew)) is none
  member = each("writer", "assistant_director", "crew", "stranger")
  expect broken_rule(member, state => state.seats.put(("s", member), :coordinator))
    == "only a coordinator changes the crew"
}

test "a crew has at most 2,000 people" {
  expect broken_rule("coordinator", state => hire(edit state, 1_996)) is none
  expect broken_rule("coordinator", state => hire(edit state, 1_997)) == "The crew is full."
}
