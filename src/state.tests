// What the tests in store_rules/ share. They break each of the store's rules on purpose. The routes
// never do, so nothing else would notice if a rule were weakened or removed.
import time

const record = ScriptRecord { title: "Tide", creator: "coordinator" }
const heading = Paragraph { page: 1, scene: "1", is_heading: true, body: :omitted, changed_in: 0 }
const second = Paragraph { ..heading, scene: "2", changed_in: 1 }

const clash = Clash {
  author: "writer",
  sent_at: Moment.epoch(),
  base: 0,
  change: :cut(merge.Cut { paragraph: 1 }),
}

const white = Release { date: time.Date { year: 2027, month: 1, day: 7 }, revision: 0 }
const page_1 = PageNumber { locked: 1, spill: 0 }
const page_1a = PageNumber { locked: 1, spill: 1 }

// Returns the rule that this edit breaks, starting from a State that has the script "s". Its
// crew has one member in each role, whose id is the role's name.
fn broken_rule(user_id: Str, make_edit: fn(edit State)) -> Text? {
  broken_rule_after(_ => {}, user_id, make_edit)
}

// The same, once `prepare` has added to that State.
fn broken_rule_after(prepare: fn(edit State), user_id: Str, make_edit: fn(edit State)) -> Text? {
  var before = State {}
  before.scripts.put("s", Private("s", ScriptRecord { ..record, order: [0] }))
  before.paragraphs.put(("s", 0), Private("s", heading))
  before.clashes.put(("s", "open"), Private("s", clash))
  before.clashes.put(("s", "done"), Private("s", Clash { ..clash, status: :rejected }))
  for role in Role.all { before.seats.put(("s", role.name), role) }
  prepare(edit before)
  var after = copy before, tx = saved_state.fake_tx(user_id, Moment.epoch())
  make_edit(edit after)
  saved_state.run_rules(before, after, edit tx)
  tx.broken_rule.map(broken => "{broken.text()}")
}

// Changes page 1, and makes `latest` the script's revision.
fn reprint(edit state: State, changed_in: Revision, latest: Revision) {
  state.scripts.put("s", Private("s", ScriptRecord { ..record, revision: latest, order: [0] }))
  state.slots.put(("s", PageNumber { locked: 1, spill: 0 }), Private("s", Slot { changed_in }))
}

// Makes revision 1, with new paragraphs whose ids count from 1.
fn revise(edit state: State, order: List<Size>, added: [Paragraph]) {
  state.scripts.put("s", Private("s", ScriptRecord { ..record, revision: 1, order }))
  for index, paragraph in added {
    state.paragraphs.put(("s", index + 1), Private("s", paragraph))
  }
}

fn rule_broken_by_revision(order: List<Size>, added: [Paragraph]) -> Text? {
  broken_rule("writer", state => revise(edit state, order, added))
}

fn add_sheet(edit state: State, number: PageNumber, set: Int, owner: Str = "s") {
  state.sheet_changes.put(("s", number, set), Private(owner, SheetChange {
    lines: [Line { text: "a" }],
  }))
}

fn add_set(edit state: State, set: Int) {
  state.sets.put(("s", set), Private("s", white))
  add_sheet(edit state, page_1, set)
}
