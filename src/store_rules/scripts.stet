// Protects a script as a whole: it stays with its crew, and only its editors change it.
part of state

const max_scripts_per_creator = 1_000

fn guard_scripts(before: State, after: State, edit tx: Tx) {
  is_kept = after.scripts.all_changes(before.scripts, (id, _, record) => record?.owner == id)
  tx.guard_rule("a script is never removed or given to another crew", is_kept)

  within_quota = after.scripts.count_by(it => it.creator, tx.user_id) <= max_scripts_per_creator
  tx.guard_rule(
    "a member creates at most 1,000 scripts",
    within_quota,
    message: "You have created too many scripts.",
  )

  // This covers its pages and paragraphs too, since they change only along with its revision.
  by_editor = after.scripts.all_changes(before.scripts, (id, _, _) => {
    before.allows(tx.user_id, id, :change_text) or before.allows(tx.user_id, id, :change_scenes)
  })

  tx.guard_rule("only its editors change a script", by_editor)
}
