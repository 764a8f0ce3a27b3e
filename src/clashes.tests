fn clash(status: ClashStatus) -> Clash {
  change: Change = :cut(merge.Cut { paragraph: 1 })
  Clash { author: "writer", sent_at: Moment.epoch(), base: 0, change, status }
}

fn keep(edit state: State, script_id: Str, number: Int, kept: Clash) {
  state.clashes.insert((script_id, number.zero_pad(5)), Private(script_id, kept))
}

test "only a script's oldest settled clash is dropped, and only when there's no room" {
  var state = State {}
  keep(edit state, "r", 0, clash(:rejected))
  keep(edit state, "s", 0, clash(:waiting))
  for number in 1..10_000 { keep(edit state, "s", number, clash(:rejected)) }
  make_room_among_settled(edit state, "s", clash(:waiting))
  expect state.clashes.size() == 10_001

  keep(edit state, "s", 10_000, clash(:accepted))
  make_room_among_settled(edit state, "s", clash(:waiting))
  expect state.clashes.size() == 10_001 and not state.clashes.has(("s", "00001"))
}
