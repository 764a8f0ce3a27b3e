// Protects the page and scene numbers that every department goes by.
part of state

fn guard_locks(before: State, after: State, edit tx: Tx) {
  is_locked = after.paragraphs.all_changes(before.paragraphs, ((id, _), was, now) => {
    reader = private_rows.read_as(id)
    stays_locked(was?.read(reader), now?.read(reader))
  })

  tx.guard_rule("a paragraph keeps its page and its scene", is_locked)

  stays_omitted = after.paragraphs.all_changes(before.paragraphs, ((id, _), was, now) => {
    was?.read(private_rows.read_as(id))?.body != some(:omitted) or now == was
  })

  tx.guard_rule("an omitted scene stays omitted", stays_omitted)
}

fn stays_locked(was: Paragraph?, now: Paragraph?) -> Bool {
  later = now else return false
  earlier = was else return true
  later.page == earlier.page
    and later.scene == earlier.scene
    and later.is_heading == earlier.is_heading
}
