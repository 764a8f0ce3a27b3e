const renamed = ScriptRecord { ..record, title: "Ebb", order: [0] }

fn rename(edit state: State) { state.scripts.put("s", Private("s", renamed)) }

fn note_title(edit state: State, set: Int, title: Title, owner: Str = "s") {
  state.former_titles.put(("s", set), Private(owner, title))
}

// Set 0 went out as "Neap", and set 1 with the script's present title, "Tide".
fn rule_broken_after_titles(make_edit: fn(edit State)) -> Text? {
  broken_rule_after(state => {
    for set in 0..2 { add_set(edit state, set) }
    note_title(edit state, 0, "Neap")
  }, "coordinator", make_edit)
}

fn retitles_a_set(make_edit: fn(edit State)) -> Bool {
  rule_broken_after_titles(make_edit) == "a released set keeps its title"
}

test "of a script's editors, only a coordinator renames it" {
  expect broken_rule("coordinator", rename) is none
  expect broken_rule(each("writer", "assistant_director"), rename)
    == "only a coordinator renames a script"
}

test "a rename can't change a revision, a page or a paragraph" {
  revised = Private("s", ScriptRecord { ..renamed, revision: 1 })
  expect broken_rule("coordinator", state => state.scripts.put("s", revised))
    == "a rename changes only the title"

  with_page = broken_rule("coordinator", state => {
    rename(edit state)
    state.slots.put(("s", page_1), Private("s", Slot { changed_in: each(0, 1) }))
  })

  expect with_page == "a page changes only in a new revision"

  with_paragraph = broken_rule("coordinator", state => {
    rename(edit state)
    state.paragraphs.put(("s", 1), Private("s", Paragraph { ..second, changed_in: each(0, 1) }))
  })

  expect with_paragraph == "a paragraph changes only in a new revision"
}

test "a rename has to leave each released set with its title" {
  expect retitles_a_set(rename)

  noted = each("Tide", "Ebb", "Neap")
  broken = rule_broken_after_titles(state => {
    rename(edit state)
    note_title(edit state, 1, noted)
  })

  expect (broken is none) == (noted == "Tide")
}

test "a set's title can't be changed, removed, given away or noted before its release" {
  set = each(0, 1)
  expect retitles_a_set(state => note_title(edit state, set, "Ebb"))
  expect retitles_a_set(state => state.former_titles.remove(("s", 0)))
  expect retitles_a_set(state => note_title(edit state, set, ["Neap", "Tide"][set], owner: "t"))
  expect retitles_a_set(state => note_title(edit state, 2, "Tide"))
}
