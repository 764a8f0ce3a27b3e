// Protects who is on a script, and in which role.
part of state

const max_crew = 2_000

fn guard_crew(before: State, after: State, edit tx: Tx) {
  is_allowed = after.seats.all_changes(before.seats, ((id, _), _, _) => {
    before.allows(tx.user_id, id, :manage_crew)
  })

  tx.guard_rule("only a coordinator changes the crew", is_allowed)

  is_coordinated = after.seats.all_changes(before.seats, ((id, _), _, _) => {
    after.seats.count_by(it => it.coordinated, id) > 0
  })

  tx.guard_rule(
    "a script has a coordinator",
    is_coordinated,
    message: "A script needs a coordinator, so appoint another first.",
  )

  has_room = after.seats.all_changes(before.seats, ((id, _), _, _) => {
    after.seats.count_under(id) <= max_crew
  })

  tx.guard_rule("a crew has at most 2,000 people", has_room, message: "The crew is full.")
}

// Whether the member could do this before the change. Anyone may set up a script that's new.
fn State.allows(self, member: Str, script_id: Str, action: Action) -> Bool {
  if not @scripts.has(script_id) { return true }
  @seats.get((script_id, member)) is some(role) and roles.may(role, action)
}
