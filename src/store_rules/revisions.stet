// Protects what a revision's number stands for: no page or paragraph changes without a new one.
part of state

fn guard_revisions(before: State, after: State, edit tx: Tx) {
  // Otherwise a reader who holds the latest revision would never be sent the page.
  pages_are_dated = after.slots.all_changes(before.slots, ((id, _), _, now) => {
    reader = private_rows.read_as(id)
    now?.read(reader) is some(slot) and is_new_revision(before, after, reader, slot.changed_in)
  })

  tx.guard_rule("a page changes only in a new revision", pages_are_dated)

  paragraphs_are_dated = after.paragraphs.all_changes(before.paragraphs, ((id, _), _, now) => {
    reader = private_rows.read_as(id)
    now?.read(reader) is some(paragraph)
      and is_new_revision(before, after, reader, paragraph.changed_in)
  })

  tx.guard_rule("a paragraph changes only in a new revision", paragraphs_are_dated)
}

// Whether the change from `before` to `after` is the one that makes this revision.
fn is_new_revision(before: State, after: State, reader: Reader, revision: Revision) -> Bool {
  revision == before.next_revision(reader) and after.next_revision(reader) == revision + 1
}

// This runs for each row that changes, so it reads the record in place. `get` would copy its order.
fn State.next_revision(self, reader: Reader) -> Int {
  @scripts.read(reader.owner, stored => {
    if stored.read(reader) is some(record) { record.revision + 1 } else { 0 }
  }) else 0
}
