const kept_heading = Content { kind: :heading, text: "INT. HUT" }
const kept_action = Content { kind: :action, text: "Rain." }

const all_words: List<(Int, Content)> = [(1, kept_heading), (2, kept_action)]
const words_lost = "an omitted scene's words are kept as they were"

// Revision 1 adds scene 2, whose paragraph 3 is cut.
fn add_scene_2(edit state: State) {
  written = [kept_heading, kept_action].map(content => Paragraph(content, 1, "2", 1))
  revise(edit state, [0, 1, 2, 3], written + [Paragraph { ..written[1], body: :cut }])
}

fn keep_words(edit state: State, id: Int, content: Content, owner: Str = "s") {
  state.omitted_words.put(("s", id), Private(owner, OmittedWords { content }))
}

// Revision 2 omits it, and keeps these words under these paragraphs' ids.
fn omit_scene_2(edit state: State, kept: [(Int, Content)], owner: Str = "s") {
  state.scripts.put("s", Private("s", ScriptRecord { ..record, revision: 2, order: [0, 1, 2, 3] }))
  for id in 1..=3 {
    omitted = Paragraph { ..second, is_heading: id == 1, changed_in: 2 }
    state.paragraphs.put(("s", id), Private("s", omitted))
  }

  for (id, content) in kept { keep_words(edit state, id, content, owner) }
}

fn rule_broken_by_omission(kept: [(Int, Content)], owner: Str = "s") -> Text? {
  broken_rule_after(add_scene_2, "coordinator", state => omit_scene_2(edit state, kept, owner))
}

test "an omission has to keep just what each of its paragraphs said" {
  expect rule_broken_by_omission(all_words) is none
  expect rule_broken_by_omission(all_words[..each(0, 1)]) == words_lost
  expect rule_broken_by_omission([(1, kept_heading), (2, kept_heading)]) == words_lost
  expect rule_broken_by_omission(all_words + [(3, kept_action)]) == words_lost
  expect rule_broken_by_omission(all_words, owner: "t") == words_lost
}

test "omitted words can't be added, changed or removed afterward" {
  (id, words) = each((0, some(kept_heading)), (2, some(kept_heading)), (2, none))
  broken = broken_rule_after(state => omit_scene_2(edit state, all_words), "coordinator", state => {
    state.omitted_words.remove(("s", id))
    if words is some(it) { keep_words(edit state, id, it) }
  })

  expect broken == words_lost
}
