const unfair_step = "a clash is kept for good, and only a coordinator settles it, once"

const no_room = "Too many changes are waiting for the coordinator, so edit the latest revision."

fn accept(edit state: State, clash_id: Str) {
  state.clashes.put(("s", clash_id), Private("s", Clash { ..clash, status: :accepted }))
}

fn add_clashes(edit state: State, count: Int) {
  for i in 0..count { state.clashes.put(("s", "new {i}"), Private("s", clash)) }
}

// Each place where a change can carry text, and a change that's made of tiny paragraphs.
fn bulky_changes() -> List<Change> {
  (long, short) = ("a".repeat(10_000), typeset.Content { kind: :action, text: "a" })
  speech = typeset.Content { kind: :dialogue, speaker: long, parenthetical: long, text: long }
  [
    :rewrite(merge.Rewrite { paragraph: 1, content: speech }),
    :insert(merge.Insert { after: 1, paragraphs: [speech, speech] }),
    :insert(merge.Insert { after: 1, paragraphs: List.filled(1_000, script.Passage(short)) }),
    :add_scene(merge.AddScene { after: "1", scene: script.NewScene { heading: long } }),
    :omit_scene(merge.OmitScene { scene: long }),
  ]
}

test "a clash waits until a coordinator settles it, once" {
  expect broken_rule("coordinator", state => accept(edit state, "open")) is none
  expect broken_rule("writer", state => accept(edit state, "open")) == unfair_step
  expect broken_rule("coordinator", state => accept(edit state, "done")) == unfair_step
  expect broken_rule("coordinator", state => accept(edit state, "new")) == unfair_step
}

test "nobody can remove a clash, change its text or give it away, whatever its status" {
  kept = Clash { ..clash, status: each(ClashStatus.all) }
  altered = Clash {
    ..clash,
    change: :cut(merge.Cut { paragraph: 2 }),
    status: each(ClashStatus.all),
  }

  replacements: List<Private<Clash>?> = [none, Private("s", altered), Private("t", kept)]
  member = each("coordinator", "writer", "assistant_director", "crew", "stranger")
  for replacement in replacements {
    broken = broken_rule_after(
      state => state.clashes.put(("s", "kept"), Private("s", kept)),
      member,
      state => {
        state.clashes.remove(("s", "kept"))
        if replacement is some(row) { state.clashes.put(("s", "kept"), row) }
      },
    )

    expect broken == unfair_step
  }
}

test "a script has at most 10,000 waiting clashes" {
  expect broken_rule("writer", state => add_clashes(edit state, 9_999)) is none
  expect broken_rule("writer", state => add_clashes(edit state, 10_000)) == no_room
}

test "whether a change can wait depends only on what's waiting, whatever was settled before" {
  settled = Clash { ..clash, status: each(ClashStatus.accepted, :rejected) }
  (settled_count, waiting_count) = (each(0, 5_000, 9_999), each(1, 5_000, 9_999, 10_000))
  broken = broken_rule_after(
    state => {
      add_clashes(edit state, waiting_count - 1)
      for i in 0..settled_count { state.clashes.put(("s", "old {i}"), Private("s", settled)) }
    },
    "writer",
    state => state.clashes.put(("s", "latest"), Private("s", clash)),
  )

  expect (broken is none) == (waiting_count < 10_000)
}

test "10 MB of changes can wait on a script, whatever their type" {
  bulky = Clash { ..clash, change: each(bulky_changes()) }
  most = (10_000_000 - 2 * json.encode(clash.change).size) / json.encode(bulky.change).size
  count = most + each(0, 1)
  broken = broken_rule_after(
    state => {
      for i in 0..count { state.clashes.put(("s", "old {i}"), Private("s", bulky)) }
    },
    "coordinator",
    state => add_clashes(edit state, 1),
  )

  expect (broken is none) == (count == most)
}

test "over 10 MB of waiting clashes doesn't stop a settlement, nor of settled ones an edit" {
  bulky = Clash { ..clash, change: bulky_changes()[0], status: each(ClashStatus.all) }
  broken = broken_rule_after(
    state => {
      for i in 0..400 { state.clashes.put(("s", "old {i}"), Private("s", bulky)) }
    },
    "coordinator",
    state => if bulky.status is :waiting {
      accept(edit state, "open")
    } else {
      add_clashes(edit state, 1)
    },
  )

  expect broken is none
}

test "no number or size of settled clashes stops another from waiting or being settled" {
  (count, change) = each((10_001, clash.change), (400, bulky_changes()[0]))
  settled = Private("s", Clash { ..clash, change, status: each(ClashStatus.accepted, :rejected) })
  broken = broken_rule_after(
    state => {
      for i in 0..count { state.clashes.put(("s", "old {i}"), settled) }
    },
    "coordinator",
    state => {
      accept(edit state, "open")
      add_clashes(edit state, 1)
    },
  )

  expect broken is none
}
