// Protects a script's reading order, which outline.stet defines.
part of state

// Checking a script reads all of its paragraphs, so that's done once, when its record changes.
// `guard_revisions` sees that no paragraph changes without it.
fn guard_order(before: State, after: State, edit tx: Tx) {
  // Rewrites and cuts change nothing that the check looks at, so they're spared it.
  keeps_places = after.paragraphs.all_changes(before.paragraphs, ((id, _), was, now) => {
    reader = private_rows.read_as(id)
    was is some(earlier)
      and now is some(later)
      and place_in(earlier, reader) == place_in(later, reader)
  })

  is_in_order = after.scripts.all_changes(before.scripts, (id, was, now) => {
    reader = private_rows.read_as(id)
    is_same = keeps_places and was?.read(reader)?.order == now?.read(reader)?.order
    is_same or after.is_in_order(reader)
  })

  tx.guard_rule("a script reads in order", is_in_order)
}

fn State.is_in_order(self, reader: Reader) -> Bool {
  stored = @scripts.get(reader.owner) else return false
  record = stored.read(reader) else return false
  var places = List<outline.Place>()
  for row in @paragraphs.all().under(reader.owner) {
    if row.key().1 != places.size { return false }
    places.push(row.read(paragraph => place_in(paragraph, reader)) else return false)
  }

  outline.is_sound(record.order, places)
}

fn place_in(stored: Private<Paragraph>, reader: Reader) -> outline.Place? {
  outline.place_of(try stored.read(reader))
}
