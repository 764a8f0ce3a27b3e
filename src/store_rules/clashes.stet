// Protects the changes that clashed, and limits how many can wait.
part of state

// A script's waiting clashes have this much room. Settled ones have no limit, since only a
// coordinator can add to them.
const max_clashes = 10_000
const max_clash_bytes = 10_000_000

fn guard_clashes(before: State, after: State, edit tx: Tx) {
  is_settled_fairly = after.clashes.all_changes(before.clashes, ((id, _), was, now) => {
    reader = private_rows.read_as(id)
    may_settle = before.allows(tx.user_id, id, :settle_clashes)
    is_fair_step(was?.read(reader), now?.read(reader), may_settle)
  })

  tx.guard_rule(
    "a clash is kept for good, and only a coordinator settles it, once",
    is_settled_fairly,
  )

  // The room is checked only when a clash enters it, since older data may have more than fits.
  has_room = after.clashes.all_changes(before.clashes, ((id, _), was, _) => {
    was is not none or after.waiting_clashes_fit(id)
  })

  tx.guard_rule(
    "a script's waiting clashes fit their room",
    has_room,
    message: "Too many changes are waiting for the coordinator, so edit the latest revision.",
  )
}

fn is_fair_step(was: Clash?, now: Clash?, may_settle: Bool) -> Bool {
  // A clash is never lost, and nor is any of its text.
  claim if result and was is some(kept) { now?.change == kept.change }

  later = now else return false
  earlier = was else return later.status is :waiting
  may_settle and earlier == Clash { ..later, status: :waiting }
}

fn State.waiting_clashes_fit(self, script_id: Str) -> Bool {
  @clashes.count_by(it => it.waiting, script_id) <= max_clashes
    and @clashes.sum_by(it => it.waiting, script_id) <= max_clash_bytes
}
