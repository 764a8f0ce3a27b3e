// Protects the words of omitted scenes.
part of state

fn guard_omitted_words(before: State, after: State, edit tx: Tx) {
  are_kept = after.paragraphs.all_changes(before.paragraphs, (key, was, now) => {
    content = words_omitted(was, now, private_rows.read_as(key.0)) else return true
    after.omitted_words.get(key) == Private(key.0, OmittedWords { content })
  })

  // The first test has checked what such a row says.
  only_adds_those = after.omitted_words.all_changes(before.omitted_words, (key, _, _) => {
    reader = private_rows.read_as(key.0)
    words_omitted(before.paragraphs.get(key), after.paragraphs.get(key), reader) is not none
  })

  tx.guard_rule("an omitted scene's words are kept as they were", are_kept and only_adds_those)
}

// What a paragraph said, if this is the change that omits it.
fn words_omitted(was: Private<Paragraph>?, now: Private<Paragraph>?, reader: Reader) -> Content? {
  (earlier, later) = (try was?.read(reader), try now?.read(reader))
  if later.body is :omitted { earlier.content() } else { none }
}
