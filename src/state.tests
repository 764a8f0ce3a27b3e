// These tests break each rule in `State.rules` on purpose. The routes never do, so nothing else
// would notice if a rule were weakened or removed.
import json
import time

const cover = Cover { title: "Tide", creator: "coordinator" }
const heading = Paragraph { page: 1, scene: "1", is_heading: true, body: :omitted, changed_in: 0 }

// Returns the rule that this edit breaks, starting from a State that has the script "s". Its
// crew has one member in each role, whose id is the role's name.
fn broken_rule(user_id: Str, make_edit: fn(edit State)) -> Text? {
  broken_rule_after(_ => {}, user_id, make_edit)
}

// The same, once `prepare` has added to that State.
fn broken_rule_after(prepare: fn(edit State), user_id: Str, make_edit: fn(edit State)) -> Text? {
  var before = State {}
  before.covers.put("s", Private("s", Cover { ..cover, order: [0] }))
  before.paragraphs.put(("s", 0), Private("s", heading))
  before.clashes.put(("s", "open"), Private("s", clash))
  before.clashes.put(("s", "done"), Private("s", Clash { ..clash, status: :rejected }))
  for role in Role.all { before.seats.put(("s", role.name), role) }
  prepare(edit before)
  var after = copy before, tx = saved_state.fake_tx(user_id, Moment.epoch())
  make_edit(edit after)
  saved_state.run_rules(before, after, edit tx)
  tx.broken_rule.map(broken => "{broken.text()}")
}

test "a script is never removed or given to another crew" {
  rule = "a script is never removed or given to another crew"
  expect broken_rule("coordinator", state => state.covers.put("t", Private("t", cover))) is none
  expect broken_rule("coordinator", state => state.covers.put("s", Private("t", cover))) == rule
  expect broken_rule("coordinator", state => state.covers.remove("s")) == rule
}

test "only a coordinator changes the crew" {
  expect broken_rule("coordinator", state => state.seats.put(("s", "new"), :crew)) is none
  member = each("writer", "assistant_director", "crew", "stranger")
  expect broken_rule(member, state => state.seats.put(("s", member), :coordinator))
    == "only a coordinator changes the crew"
}

test "a crew has at most 2,000 people" {
  expect broken_rule("coordinator", state => hire(edit state, 1_996)) is none
  expect broken_rule("coordinator", state => hire(edit state, 1_997)) == "The crew is full."
}

fn hire(edit state: State, count: Int) {
  for i in 0..count { state.seats.put(("s", "extra {i}"), :crew) }
}

test "a member creates at most 1,000 scripts" {
  expect broken_rule("coordinator", state => create(edit state, 999)) is none
  expect broken_rule("coordinator", state => create(edit state, 1_000))
    == "You have created too many scripts."
}

fn create(edit state: State, count: Int) {
  for i in 0..count { state.covers.put("{i}", Private("{i}", cover)) }
}

test "a paragraph keeps its page and its scene" {
  rule = "a paragraph keeps its page and its scene"
  moved = each(
    Paragraph { ..heading, page: 2 },
    Paragraph { ..heading, scene: "2" },
    Paragraph { ..heading, is_heading: false },
  )

  expect broken_rule("coordinator", state => state.paragraphs.put(("s", 0), Private("s", moved)))
    == rule
  expect broken_rule("coordinator", state => state.paragraphs.remove(("s", 0))) == rule
}

test "a script can't have two scenes with the same number" {
  var state = State {}
  state.paragraphs.put(("s", 0), Private("s", heading))
  expect state.paragraphs.has_conflict(("s", 1), Private("s", heading))
  expect not state.paragraphs.has_conflict(("t", 0), Private("t", heading))
}

// Changes page 1, and makes `latest` the script's revision.
fn reprint(edit state: State, changed_in: Revision, latest: Revision) {
  state.covers.put("s", Private("s", Cover { ..cover, revision: latest, order: [0] }))
  state.slots.put(("s", PageNumber { locked: 1, spill: 0 }), Private("s", Slot { changed_in }))
}

test "a page changes only in a new revision" {
  rule = "a page changes only in a new revision"
  expect broken_rule("writer", state => reprint(edit state, changed_in: 1, latest: 1)) is none
  expect broken_rule("writer", state => reprint(edit state, changed_in: 0, latest: 1)) == rule
  expect broken_rule("writer", state => reprint(edit state, changed_in: 1, latest: 0)) == rule
  expect broken_rule("writer", state => reprint(edit state, changed_in: 0, latest: 0)) == rule
}

test "an omitted scene stays omitted" {
  restored = Private("s", Paragraph { ..heading, body: :cut })
  expect broken_rule("coordinator", state => state.paragraphs.put(("s", 0), restored))
    == "an omitted scene stays omitted"
}

const second = Paragraph { ..heading, scene: "2", changed_in: 1 }

// Makes revision 1, with new paragraphs whose ids count from 1.
fn revise(edit state: State, order: List<Size>, added: [Paragraph]) {
  state.covers.put("s", Private("s", Cover { ..cover, revision: 1, order }))
  for index, paragraph in added {
    state.paragraphs.put(("s", index + 1), Private("s", paragraph))
  }
}

fn rule_broken_by_revision(order: List<Size>, added: [Paragraph]) -> Text? {
  broken_rule("writer", state => revise(edit state, order, added))
}

test "a paragraph changes only in a new revision" {
  rule = "a paragraph changes only in a new revision"
  expect rule_broken_by_revision([0, 1], [second]) is none
  expect rule_broken_by_revision([0, 1], [Paragraph { ..second, changed_in: each(0, 2) }]) == rule
  expect broken_rule("writer", state => state.paragraphs.put(("s", 1), Private("s", second)))
    == rule
}

const out_of_order = "a script reads in order"

test "the reading order holds each paragraph once" {
  expect rule_broken_by_revision([1, 0], [second]) is none
  orders: List<List<Size>> = [[], [0], [0, 0], [0, 2], [0, 1, 1]]
  for order in orders {
    expect rule_broken_by_revision(order, [second]) == out_of_order
  }

  // Loading a script takes a paragraph's id from its place among the rows.
  skipping_an_id = broken_rule("writer", state => {
    revise(edit state, [0, 1], [])
    state.paragraphs.put(("s", 2), Private("s", second))
  })

  expect skipping_an_id == out_of_order
}

test "a scene's paragraphs follow its heading, and are omitted along with it" {
  passage = Paragraph { ..second, is_heading: false }
  expect rule_broken_by_revision([0, 1, 2], [second, passage]) is none
  orders: List<List<Size>> = [[0, 2, 1], [1, 0, 2], [2, 1, 0]]
  for order in orders {
    expect rule_broken_by_revision(order, [second, passage]) == out_of_order
  }

  expect rule_broken_by_revision([0, 1, 2], [second, Paragraph { ..passage, body: :cut }])
    == out_of_order
}

test "the order is checked even if a revision adds no paragraph" {
  standing = Paragraph { ..second, body: :cut }
  passage = Paragraph { ..standing, is_heading: false }
  revisions: List<(List<Size>, script.Body, Text?)> = [
    ([0, 1, 2], :cut, none),
    ([0, 2, 1], :cut, out_of_order),
    ([0, 1, 2], :omitted, out_of_order),
  ]

  for (order, body, rule) in revisions {
    broken = broken_rule_after(
      state => revise(edit state, [0, 1, 2], [standing, passage]),
      "writer",
      state => {
        state.covers.put("s", Private("s", Cover { ..cover, revision: 2, order }))
        state.paragraphs.put(("s", 2), Private("s", Paragraph { ..passage, body, changed_in: 2 }))
      },
    )

    expect broken == rule
  }
}

test "locked pages start at 1, and never run backward or skip a number" {
  (on_page_2, third) = (Paragraph { ..second, page: 2 }, Paragraph { ..second, scene: "3" })
  expect rule_broken_by_revision([0, 1], [on_page_2]) is none
  expect rule_broken_by_revision([0, 1, 2], [on_page_2, third]) == out_of_order
  expect rule_broken_by_revision([0, 1], [Paragraph { ..second, page: 3 }]) == out_of_order
  expect rule_broken_by_revision([1, 0], [Paragraph { ..second, page: 0 }]) == out_of_order
}

test "only its editors change a script" {
  for editor in ["coordinator", "writer", "assistant_director"] {
    expect broken_rule(editor, state => revise(edit state, [0, 1], [second])) is none
  }

  expect broken_rule(each("crew", "stranger"), state => revise(edit state, [0, 1], [second]))
    == "only its editors change a script"
}

test "nobody else changes a script's pages or its title either" {
  (member, rule) = (each("crew", "stranger"), "only its editors change a script")
  expect broken_rule(member, state => reprint(edit state, changed_in: 1, latest: 1)) == rule

  retitled = Private("s", Cover { ..cover, title: "Ebb", order: [0] })
  expect broken_rule(member, state => state.covers.put("s", retitled)) == rule
}

const clash = Clash {
  author: "writer",
  sent_at: Moment.epoch(),
  base: 0,
  change: :cut(merge.Cut { paragraph: 1 }),
}

fn add_clashes(edit state: State, count: Int) {
  for i in 0..count { state.clashes.put(("s", "new {i}"), Private("s", clash)) }
}

const no_room = "Too many changes are waiting for the coordinator, so edit the latest revision."

test "a script has at most 10,000 waiting clashes" {
  expect broken_rule("writer", state => add_clashes(edit state, 9_999)) is none
  expect broken_rule("writer", state => add_clashes(edit state, 10_000)) == no_room
}

test "whether a change can wait depends only on what's waiting, whatever was settled before" {
  settled = Clash { ..clash, status: each(ClashStatus.accepted, :rejected) }
  (settled_count, waiting_count) = (each(0, 5_000, 9_999), each(1, 5_000, 9_999, 10_000))
  broken = broken_rule_after(
    state => {
      add_clashes(edit state, waiting_count - 1)
      for i in 0..settled_count { state.clashes.put(("s", "old {i}"), Private("s", settled)) }
    },
    "writer",
    state => state.clashes.put(("s", "latest"), Private("s", clash)),
  )

  expect (broken is none) == (waiting_count < 10_000)
}

// Each place where a change can carry text, and a change that's made of tiny paragraphs.
fn bulky_changes() -> List<Change> {
  (long, short) = ("a".repeat(10_000), typeset.Content { kind: :action, text: "a" })
  speech = typeset.Content { kind: :dialogue, speaker: long, parenthetical: long, text: long }
  [
    :rewrite(merge.Rewrite { paragraph: 1, content: speech }),
    :insert(merge.Insert { after: 1, paragraphs: [speech, speech] }),
    :insert(merge.Insert { after: 1, paragraphs: List.filled(1_000, script.Passage(short)) }),
    :add_scene(merge.AddScene { after: "1", scene: script.NewScene { heading: long } }),
    :omit_scene(merge.OmitScene { scene: long }),
  ]
}

test "10 MB of changes can wait on a script, whatever their type" {
  bulky = Clash { ..clash, change: each(bulky_changes()) }
  most = (10_000_000 - 2 * json.encode(clash.change).size) / json.encode(bulky.change).size
  count = most + each(0, 1)
  broken = broken_rule_after(
    state => {
      for i in 0..count { state.clashes.put(("s", "old {i}"), Private("s", bulky)) }
    },
    "coordinator",
    state => add_clashes(edit state, 1),
  )

  expect (broken is none) == (count == most)
}

test "over 10 MB of waiting clashes doesn't stop a settlement, nor of settled ones an edit" {
  bulky = Clash { ..clash, change: bulky_changes()[0], status: each(ClashStatus.all) }
  broken = broken_rule_after(
    state => {
      for i in 0..400 { state.clashes.put(("s", "old {i}"), Private("s", bulky)) }
    },
    "coordinator",
    state => if bulky.status is :waiting {
      accept(edit state, "open")
    } else {
      add_clashes(edit state, 1)
    },
  )

  expect broken is none
}

fn accept(edit state: State, clash_id: Str) {
  state.clashes.put(("s", clash_id), Private("s", Clash { ..clash, status: :accepted }))
}

const unfair_step = "a clash is kept for good, and only a coordinator settles it, once"

test "a clash waits until a coordinator settles it, once" {
  expect broken_rule("coordinator", state => accept(edit state, "open")) is none
  expect broken_rule("writer", state => accept(edit state, "open")) == unfair_step
  expect broken_rule("coordinator", state => accept(edit state, "done")) == unfair_step
  expect broken_rule("coordinator", state => accept(edit state, "new")) == unfair_step
}

test "nobody can remove a clash, change its text or give it away, whatever its status" {
  kept = Clash { ..clash, status: each(ClashStatus.all) }
  altered = Clash {
    ..clash,
    change: :cut(merge.Cut { paragraph: 2 }),
    status: each(ClashStatus.all),
  }

  replacements: List<Private<Clash>?> = [none, Private("s", altered), Private("t", kept)]
  member = each("coordinator", "writer", "assistant_director", "crew", "stranger")
  for replacement in replacements {
    broken = broken_rule_after(
      state => state.clashes.put(("s", "kept"), Private("s", kept)),
      member,
      state => {
        state.clashes.remove(("s", "kept"))
        if replacement is some(row) { state.clashes.put(("s", "kept"), row) }
      },
    )

    expect broken == unfair_step
  }
}

test "no number or size of settled clashes stops another from waiting or being settled" {
  (count, change) = each((10_001, clash.change), (400, bulky_changes()[0]))
  settled = Private("s", Clash { ..clash, change, status: each(ClashStatus.accepted, :rejected) })
  broken = broken_rule_after(
    state => {
      for i in 0..count { state.clashes.put(("s", "old {i}"), settled) }
    },
    "coordinator",
    state => {
      accept(edit state, "open")
      add_clashes(edit state, 1)
    },
  )

  expect broken is none
}

const white = Release { date: time.Date { year: 2027, month: 1, day: 7 }, revision: 0 }
const page_1 = PageNumber { locked: 1, spill: 0 }
const page_1a = PageNumber { locked: 1, spill: 1 }

fn add_issue(edit state: State, number: PageNumber, set: Int, owner: Str = "s") {
  state.issues.put(("s", number, set), Private(owner, Issue { lines: [Line { text: "a" }] }))
}

fn add_set(edit state: State, set: Int) {
  state.sets.put(("s", set), Private("s", white))
  add_issue(edit state, page_1, set)
}

fn rule_broken_after_sets(count: Int, user_id: Str, make_edit: fn(edit State)) -> Text? {
  broken_rule_after(state => {
    for set in 0..count { add_set(edit state, set) }
  }, user_id, make_edit)
}

fn changes_a_set(make_edit: fn(edit State)) -> Bool {
  rule_broken_after_sets(2, "coordinator", make_edit) == "a released set never changes"
}

test "a released set can't be removed or redated, nor lose, gain or change a sheet" {
  set = each(0, 1)
  redated = Release { ..white, date: white.date.with_day(8) }
  expect changes_a_set(state => state.sets.remove(("s", set)))
  expect changes_a_set(state => state.sets.put(("s", set), Private("s", redated)))
  expect changes_a_set(state => state.issues.remove(("s", page_1, set)))
  expect changes_a_set(state => add_issue(edit state, page_1a, set))
  expect changes_a_set(state => {
    add_set(edit state, 2)
    state.issues.put(("s", page_1, set), Private("s", Issue { lines: none }))
  })
}

test "a new set takes the next number, and its rows are its own script's" {
  expect rule_broken_after_sets(2, "coordinator", state => add_set(edit state, 2)) is none
  expect changes_a_set(state => add_set(edit state, each(-1, 3)))
  expect changes_a_set(state => add_issue(edit state, page_1, 2))
  expect changes_a_set(state => state.sets.put(("s", 2), Private("t", white)))
  expect changes_a_set(state => {
    add_set(edit state, 2)
    add_issue(edit state, page_1a, 2, owner: "t")
  })
}

test "only a coordinator releases a set" {
  member = each("writer", "assistant_director", "crew", "stranger")
  expect broken_rule(member, state => add_set(edit state, 0)) == "only a coordinator releases a set"
}

test "a set is of the latest revision" {
  revision = each(0, 1, 2)
  broken = broken_rule_after(
    state => revise(edit state, [0], []),
    "coordinator",
    state => state.sets.put(("s", 0), Private("s", Release { ..white, revision })),
  )

  expect (broken == "a set is of the latest revision") == (revision != 1)
}

test "a script has at most 200 sets" {
  expect rule_broken_after_sets(199, "coordinator", state => add_set(edit state, 199)) is none
  expect rule_broken_after_sets(200, "coordinator", state => add_set(edit state, 200))
    == "a script has at most 200 sets"
}

const renamed = Cover { ..cover, title: "Ebb", order: [0] }

fn rename(edit state: State) { state.covers.put("s", Private("s", renamed)) }

test "of a script's editors, only a coordinator renames it" {
  expect broken_rule("coordinator", rename) is none
  expect broken_rule(each("writer", "assistant_director"), rename)
    == "only a coordinator renames a script"
}

test "a rename can't change a revision, a page or a paragraph" {
  revised = Private("s", Cover { ..renamed, revision: 1 })
  expect broken_rule("coordinator", state => state.covers.put("s", revised))
    == "a rename changes only the title"

  with_page = broken_rule("coordinator", state => {
    rename(edit state)
    state.slots.put(("s", page_1), Private("s", Slot { changed_in: each(0, 1) }))
  })

  expect with_page == "a page changes only in a new revision"

  with_paragraph = broken_rule("coordinator", state => {
    rename(edit state)
    state.paragraphs.put(("s", 1), Private("s", Paragraph { ..second, changed_in: each(0, 1) }))
  })

  expect with_paragraph == "a paragraph changes only in a new revision"
}

fn note_title(edit state: State, set: Int, title: Title, owner: Str = "s") {
  state.former_titles.put(("s", set), Private(owner, title))
}

// Set 0 went out as "Neap", and set 1 with the script's present title, "Tide".
fn rule_broken_after_titles(make_edit: fn(edit State)) -> Text? {
  broken_rule_after(state => {
    for set in 0..2 { add_set(edit state, set) }
    note_title(edit state, 0, "Neap")
  }, "coordinator", make_edit)
}

fn retitles_a_set(make_edit: fn(edit State)) -> Bool {
  rule_broken_after_titles(make_edit) == "a released set keeps its title"
}

test "a rename has to leave each released set with its title" {
  expect retitles_a_set(rename)

  noted = each("Tide", "Ebb", "Neap")
  broken = rule_broken_after_titles(state => {
    rename(edit state)
    note_title(edit state, 1, noted)
  })

  expect (broken is none) == (noted == "Tide")
}

test "a set's title can't be changed, removed, given away or noted before its release" {
  set = each(0, 1)
  expect retitles_a_set(state => note_title(edit state, set, "Ebb"))
  expect retitles_a_set(state => state.former_titles.remove(("s", 0)))
  expect retitles_a_set(state => note_title(edit state, set, ["Neap", "Tide"][set], owner: "t"))
  expect retitles_a_set(state => note_title(edit state, 2, "Tide"))
}

const kept_heading = Content { kind: :heading, text: "INT. HUT" }
const kept_action = Content { kind: :action, text: "Rain." }

// Revision 1 adds scene 2, whose paragraph 3 is cut.
fn add_scene_2(edit state: State) {
  written = [kept_heading, kept_action].map(content => Paragraph(content, 1, "2", 1))
  revise(edit state, [0, 1, 2, 3], written + [Paragraph { ..written[1], body: :cut }])
}

// Revision 2 omits it, and keeps these words under these paragraphs' ids.
fn omit_scene_2(edit state: State, kept: [(Int, Content)], owner: Str = "s") {
  state.covers.put("s", Private("s", Cover { ..cover, revision: 2, order: [0, 1, 2, 3] }))
  for id in 1..=3 {
    omitted = Paragraph { ..second, is_heading: id == 1, changed_in: 2 }
    state.paragraphs.put(("s", id), Private("s", omitted))
  }

  for (id, content) in kept { keep_words(edit state, id, content, owner) }
}

fn keep_words(edit state: State, id: Int, content: Content, owner: Str = "s") {
  state.omitted_words.put(("s", id), Private(owner, OmittedWords { content }))
}

const all_words: List<(Int, Content)> = [(1, kept_heading), (2, kept_action)]
const words_lost = "an omitted scene's words are kept as they were"

fn rule_broken_by_omission(kept: [(Int, Content)], owner: Str = "s") -> Text? {
  broken_rule_after(add_scene_2, "coordinator", state => omit_scene_2(edit state, kept, owner))
}

test "an omission has to keep just what each of its paragraphs said" {
  expect rule_broken_by_omission(all_words) is none
  expect rule_broken_by_omission(all_words[..each(0, 1)]) == words_lost
  expect rule_broken_by_omission([(1, kept_heading), (2, kept_heading)]) == words_lost
  expect rule_broken_by_omission(all_words + [(3, kept_action)]) == words_lost
  expect rule_broken_by_omission(all_words, owner: "t") == words_lost
}

test "omitted words can't be added, changed or removed afterward" {
  (id, words) = each((0, some(kept_heading)), (2, some(kept_heading)), (2, none))
  broken = broken_rule_after(state => omit_scene_2(edit state, all_words), "coordinator", state => {
    state.omitted_words.remove(("s", id))
    if words is some(it) { keep_words(edit state, id, it) }
  })

  expect broken == words_lost
}
