// Protects the sets that have gone out to the crew.
part of state

pub const max_sets = 200

// A set's copy is made of its own sheet changes and those of the earlier sets. So it can't change,
// as long as rows are only added, and only under the number of the set that's being released.
fn guard_sets(before: State, after: State, edit tx: Tx) {
  only_adds_set = after.sets.all_changes(before.sets, ((id, set), was, now) => {
    was is none and now?.owner == id and is_new_set(before, after, id, set)
  })

  only_adds_sheets = after.sheet_changes.all_changes(
    before.sheet_changes,
    ((id, _, set), was, now) => {
      was is none and now?.owner == id and is_new_set(before, after, id, set)
    },
  )

  tx.guard_rule("a released set never changes", only_adds_set and only_adds_sheets)

  by_coordinator = after.sets.all_changes(before.sets, ((id, _), _, _) => {
    before.allows(tx.user_id, id, :release_sets)
  })

  tx.guard_rule("only a coordinator releases a set", by_coordinator)

  // Marks are turned into sets by these revisions.
  is_of_latest = after.sets.all_changes(before.sets, ((id, _), _, now) => {
    reader = private_rows.read_as(id)
    now?.read(reader)?.revision == after.next_revision(reader) - 1
  })

  tx.guard_rule("a set is of the latest revision", is_of_latest)

  has_room = after.sets.all_changes(before.sets, ((_, set), _, _) => set < max_sets)
  tx.guard_rule("a script has at most 200 sets", has_room)
}

// Whether the change from `before` to `after` is the one that releases this set.
fn is_new_set(before: State, after: State, script_id: Str, set: Int) -> Bool {
  set == before.sets.count_under(script_id) and after.sets.has((script_id, set))
}
