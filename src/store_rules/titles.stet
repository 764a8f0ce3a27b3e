// Protects a script's title, and the title that each of its sets went out with.
part of state

fn guard_titles(before: State, after: State, edit tx: Tx) {
  by_coordinator = all_renames(before, after, (reader, _, _) => {
    before.allows(tx.user_id, reader.owner, :rename)
  })

  tx.guard_rule("only a coordinator renames a script", by_coordinator)

  // This covers its pages and paragraphs too, since they change only along with its revision.
  only_retitles =
    all_renames(before, after, (_, was, now) => now == ScriptRecord { ..was, title: now.title })
  tx.guard_rule("a rename changes only the title", only_retitles)

  // A set's title could change through its script's record, or through its own row.
  renames_keep_it = all_renames(before, after, (reader, _, _) => {
    released = before.sets.all().under(reader.owner)
    released.all(row => keeps_title(before, after, reader, row.key().1))
  })

  rows_keep_it = after.former_titles.all_changes(before.former_titles, ((id, set), _, _) => {
    before.sets.has((id, set)) and keeps_title(before, after, private_rows.read_as(id), set)
  })

  tx.guard_rule("a released set keeps its title", renames_keep_it and rows_keep_it)
}

fn keeps_title(before: State, after: State, reader: Reader, set: Int) -> Bool {
  after.title_of_set(reader, set) == before.title_of_set(reader, set)
}

// The title that the reader's script had when this set was released. This is kept apart from
// `archive.title_of_set`, so that one slip can't change both the reply and its check.
fn State.title_of_set(self, reader: Reader, set: Int) -> Title? {
  if @former_titles.get((reader.owner, set)) is some(former) { return former.read(reader) }
  try @scripts.read(reader.owner, stored => copy stored.read(reader)?.title)
}

// Tests each script whose title has changed, given its record before and after.
fn all_renames(
  before: State,
  after: State,
  holds: fn(Reader, ScriptRecord, ScriptRecord) -> Bool,
) -> Bool {
  after.scripts.all_changes(before.scripts, (id, was, now) => {
    reader = private_rows.read_as(id)
    earlier = was?.read(reader) else return true
    later = now?.read(reader) else return false
    later.title == earlier.title or holds(reader, earlier, later)
  })
}
