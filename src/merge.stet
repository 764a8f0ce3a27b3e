// Merges an edit into a script, paragraph by paragraph. An edit names its `base`, the revision that
// its author was reading. A change clashes if what it would replace has changed since then.
import json { Json }
import ./landing {
  are_in_place, count_added, has_landed, is_in_place, is_overtaken, is_worth_making,
  keeps_omissions, names,
}
import ./marks { marks_changes }
import ./numbering
import ./outline { has_distinct_scenes, is_in_order }
import ./script { NewScene, Paragraph, Passage, Script }
import ./typeset { Content, Revision }

pub type Passages = List<Passage> where not it.is_empty(), "needs at least one paragraph"

pub data Rewrite { paragraph: Size, content: Content }
pub data Insert { after: Size, paragraphs: Passages }
pub data Cut { paragraph: Size }
pub data AddScene { after: Text, scene: NewScene }  // `after` is "start" for a new first scene.
pub data OmitScene { scene: Text }

pub type Change =
  | rewrite(Rewrite)
  | insert(Insert)
  | cut(Cut)
  | add_scene(AddScene)
  | omit_scene(OmitScene)

pub Change is Json { tag = :member("type") }

// `added` has the ids of any new paragraphs.
pub type Outcome = merged(added: List<Size>) | unchanged | clashed

// Why a change can't be made at all, even by the coordinator.
pub type Refusal =
  | unknown_revision
  | unknown_paragraph
  | wrong_kind
  | unknown_scene
  | scene_omitted
  | heading_cut
  | changed_twice

// `at` is the index of the change, or none if the whole edit is at fault.
pub data Refused { reason: Refusal, at: Size? }

// Every paragraph keeps its locked page and its scene, and what's omitted stays omitted.
pub spec fn keeps_locks(was: Script, now: Script) -> Bool {
  now.paragraphs.size >= was.paragraphs.size and every id in 0..was.paragraphs.size {
    earlier = was.paragraphs[id]
    later = now.paragraphs[id]
    later.page == earlier.page
      and later.scene == earlier.scene
      and later.is_heading == earlier.is_heading
      and if earlier.body is :omitted { later == earlier }
  }
}

pub spec fn spares_unseen_work(was: Script, now: Script, base: Int) -> Bool {
  now.paragraphs.size >= was.paragraphs.size and every id in 0..was.paragraphs.size {
    if was.paragraphs[id].changed_in > base { now.paragraphs[id] == was.paragraphs[id] }
  }
}

// Saving, reprinting and later clashes all go by a paragraph's date.
pub spec fn dates_changes(was: Script, now: Script, revision: Int) -> Bool {
  every id in 0..now.paragraphs.size {
    now.paragraphs[id].changed_in == revision
      or (id < was.paragraphs.size and now.paragraphs[id] == was.paragraphs[id])
  }
}

// The paragraphs that were there read in the order that they did.
pub spec fn keeps_order(was: Script, now: Script) -> Bool {
  every count in 0..=was.paragraphs.size { now.order_of_first(count) == was.order_of_first(count) }
}

spec fn is_clear(script: Script, change: Change, base: Int) -> Bool {
  base <= script.revision
    and is_worth_making(script, change)
    and not is_overtaken(script, change, base)
}

// Whether this paragraph, if there is one, was written by the edit that's being merged.
spec fn is_own_work(script: Script, paragraph: Size?) -> Bool {
  id = paragraph else return true
  script.paragraphs.get(id) is some(it)
    and it.changed_in == script.revision + 1
    and it.body is :written(..)
}

spec fn changes_only_named(
  was: Script,
  now: Script,
  changes: [Change],
  outcomes: [Outcome],
) -> Bool {
  outcomes.size <= changes.size
    and now.paragraphs.size == was.paragraphs.size + outcomes.sum(outcome => count_added(outcome))
    and every id, earlier in was.paragraphs {
      now.paragraphs.get(id) == earlier or any i in 0..outcomes.size {
        outcomes[i] is :merged(_) and names(changes[i], id, earlier)
      }
    }
}

// Returns each change's outcome. Those that merge make one new revision. If this fails, the script
// may be partly changed, and mustn't be saved.
pub fn merge(edit script: Script, base: Revision, changes: [Change]) -> List<Outcome> {
  claim if succeeds { keeps_locks(old script, script) }
  claim if succeeds { spares_unseen_work(old script, script, base) }
  claim if succeeds { dates_changes(old script, script, old script.revision + 1) }
  claim if succeeds {
    if result.any(outcome => outcome is :merged(_)) {
      script.revision == old script.revision + 1
    } else {
      script == old script
    }
  }

  claim if succeeds and has_distinct_scenes(old script) { has_distinct_scenes(script) }
  claim if succeeds and is_in_order(old script) {
    is_in_order(script) and script.order_of_first(old script.paragraphs.size) == old script.order
  }

  // Each change is accounted for, and one that merged isn't undone by the rest of its edit.
  claim if succeeds {
    result.size == changes.size and every i in 0..changes.size {
      if result[i] is :merged(added) {
        has_landed(script, changes[i], added, old script.revision + 1)
      }
    }
  }

  claim if succeeds and is_in_order(old script) { are_in_place(script, changes, result) }

  // What changes is marked, whichever earlier revision a reader holds.
  claim if succeeds {
    every held in 0..=old script.revision { marks_changes(old script, script, held) }
  }

  // A change waits only for work that its author hadn't seen. Otherwise, an edit of one sensible
  // change is merged.
  claim if succeeds {
    result.size == changes.size and every i in 0..changes.size {
      if result[i] is :clashed { is_overtaken(old script, changes[i], base) }
    }
  }

  claim if changes.size == 1 and is_clear(old script, changes[0], base) {
    succeeds and result.first() is some(:merged(_))
  }

  // Nothing else is changed or added.
  claim if succeeds { changes_only_named(old script, script, changes, result) }

  if base > script.revision { fail Refused { reason: :unknown_revision, at: none } }

  var outcomes = List<Outcome>()
  for done, change in changes {
    invariant script == old script or outcomes.any(outcome => outcome is :merged(_))
    invariant if is_in_order(old script) { is_in_order(script) }
    invariant outcomes.size == done and script.revision == old script.revision
    invariant if is_in_order(old script) { are_in_place(script, changes, outcomes) }

    // All that the edit has changed so far is marked.
    invariant every held in 0..=script.revision { marks_changes(old script, script, held) }

    // Only work from before this edit has made a change wait.
    invariant every i in 0..done {
      if outcomes[i] is :clashed { is_overtaken(old script, changes[i], base) }
    }

    spec was = script
    follows = last_added_at(changes, outcomes)

    // That paragraph is this edit's own, so nobody else's work can make the change wait.
    prove is_own_work(script, follows) by {
      // The change that added it has landed.
      if landing.addition_before(changes, outcomes) is some(i) and outcomes[i] is :merged(ids) {
        prove has_landed(script, changes[i], ids, script.revision + 1)
      }
    }

    outcome = apply(edit script, base, change, follows) catch reason {
      fail Refused { reason, at: done }
    }

    // This change undoes none of the earlier ones.
    prove every i in 0..done {
      if outcomes[i] is :merged(added) {
        has_landed(script, changes[i], added, script.revision + 1)
      }
    } by {
      if outcomes[i] is :merged(ids) {
        landing.stays_landed(was, script, changes[i], ids, base, script.revision + 1)
      }
    }

    // Its marks add to theirs.
    prove every held in 0..=script.revision { marks_changes(old script, script, held) } by {
      marks.marks_add_up(old script, was, script, held)
    }

    outcomes.push(outcome)
  }

  if outcomes.any(outcome => outcome is :merged(_)) { script.revision += 1 }
  outcomes
}

// Returns the last paragraph that an edit has added so far at the place that its next change names.
fn last_added_at(changes: [Change], outcomes: [Outcome]) -> Size? {
  require outcomes.size < changes.size
  claim result == landing.predecessor(changes, outcomes)

  next = changes[outcomes.size]
  for at, outcome in reverse outcomes {
    if add_at_same_place(changes[at], next) and outcome is :merged(added) { return added.last() }
  }

  none
}

fn add_at_same_place(first: Change, second: Change) -> Bool {
  match first {
    :insert(one) => second is :insert(other) and one.after == other.after
    :add_scene(one) => second is :add_scene(other) and one.after == other.after
    :rewrite(_) | :cut(_) | :omit_scene(_) => false
  }
}

// Dates what it changes with the next revision, which `merge` then makes the current one. If the
// edit has already added at this change's place, `follows` is the paragraph to go on from.
fn apply(edit script: Script, base: Revision, change: Change, follows: Size?) -> Outcome {
  proved require is_own_work(script, follows)
  claim script.revision == old script.revision
  claim keeps_locks(old script, script)
  claim spares_unseen_work(old script, script, base)
  claim dates_changes(old script, script, script.revision + 1)
  claim if has_distinct_scenes(old script) { has_distinct_scenes(script) }
  claim if is_in_order(old script) { is_in_order(script) }
  claim keeps_order(old script, script)
  claim if succeeds {
    if result is :merged(added) {
      has_landed(script, change, added, script.revision + 1)
    } else {
      script == old script
    }
  }

  claim if is_clear(old script, change, base) and (follows is none or is_in_order(old script)) {
    succeeds and result is :merged(_)
  }

  claim if succeeds and result is :clashed {
    any id, paragraph in script.paragraphs {
      base < paragraph.changed_in <= script.revision
        and landing.stands_in_way(change, id, paragraph)
    }
  }

  claim keeps_omissions(old script, script)
  claim every held in 0..=script.revision { marks_changes(old script, script, held) }
  claim if succeeds and is_in_order(old script) and result is :merged(added) {
    is_in_place(script, change, follows, added)
  }

  claim if succeeds {
    script.paragraphs.size == old script.paragraphs.size + count_added(result)
  }

  claim every id, earlier in old script.paragraphs {
    script.paragraphs.get(id) == earlier or names(change, id, earlier)
  }

  match change {
    :rewrite(wanted) => rewrite(edit script, base, wanted)
    :insert(wanted) => insert(edit script, base, wanted, follows)
    :cut(wanted) => cut(edit script, base, wanted)
    :add_scene(wanted) => add_scene(edit script, wanted, follows)
    :omit_scene(wanted) => omit_scene(edit script, base, wanted)
  }
}

fn clashes(script: Script, base: Revision, paragraph: Paragraph) -> Bool {
  if paragraph.changed_in > script.revision { fail Refusal.changed_twice }
  paragraph.changed_in > base
}

fn find(script: Script, id: Size) -> read Paragraph {
  script.paragraphs.get(id) else fail Refusal.unknown_paragraph
}

// Rewriting a paragraph that was cut restores it.
fn rewrite(edit script: Script, base: Revision, wanted: Rewrite) -> Outcome {
  claim if is_in_order(old script) { is_in_order(script) }

  // A rewrite of a paragraph that its author has seen doesn't have to wait.
  claim if (old script.paragraphs).get(wanted.paragraph) is some(was)
      and was.changed_in <= base <= script.revision
      and was.body is not :omitted
      and was.is_heading == (wanted.content.kind is :heading) {
    succeeds and script.paragraphs[wanted.paragraph].content() == wanted.content
  }

  current = find(script, wanted.paragraph)
  if current.is_heading != (wanted.content.kind is :heading) { fail Refusal.wrong_kind }
  if current.content() == wanted.content { return :unchanged }
  if clashes(script, base, current) { return :clashed }
  if current.body is :omitted { fail Refusal.scene_omitted }

  script.paragraphs[wanted.paragraph].rewrite(wanted.content, script.revision + 1)
  :merged([])
}

fn cut(edit script: Script, base: Revision, wanted: Cut) -> Outcome {
  // A cut of a paragraph that its author has seen doesn't have to wait.
  claim if (old script.paragraphs).get(wanted.paragraph) is some(was)
      and was.changed_in <= base <= script.revision
      and not was.is_heading {
    succeeds and script.paragraphs[wanted.paragraph].body is not :written(..)
  }

  claim if is_in_order(old script) { is_in_order(script) }

  current = find(script, wanted.paragraph)
  if current.is_heading { fail Refusal.heading_cut }
  if current.body is not :written(..) { return :unchanged }
  if clashes(script, base, current) { return :clashed }

  script.paragraphs[wanted.paragraph].body = :cut
  script.paragraphs[wanted.paragraph].changed_in = script.revision + 1
  :merged([])
}

// This replaces nothing, so it only clashes with the omission of its scene.
fn insert(edit script: Script, base: Revision, wanted: Insert, follows: Size?) -> Outcome {
  claim if (old script.paragraphs).get(follows else wanted.after) is some(was)
      and was.body is not :omitted {
    succeeds and result is :merged(_)
  }

  claim if is_in_order(old script) { is_in_order(script) }
  claim if succeeds and is_in_order(old script) and result is :merged(ids) {
    is_in_place(script, :insert(wanted), follows, ids)
  }

  after = follows else wanted.after
  anchor = find(script, after)
  if anchor.body is :omitted {
    if clashes(script, base, anchor) { return :clashed }
    fail Refusal.scene_omitted
  }

  added = wanted.paragraphs.map(passage => {
    Paragraph(passage, anchor.page, anchor.scene, script.revision + 1)
  })

  position = script.order.find(after) else panic("a paragraph is missing from the order")
  ids = script.add(position + 1, added)
  proof landing.surrounds_added(old script, script, position + 1, ids)
  :merged(ids)
}

// The scene goes on the locked page where the one before it ends.
fn add_scene(edit script: Script, wanted: AddScene, follows: Size?) -> Outcome {
  claim if (follows is none or any id in old script.order { follows == id })
      and (wanted.after == "start"
        or any id in old script.order { (old script.paragraphs).get(id)?.scene == wanted.after }) {
    succeeds and result is :merged(_)
  }

  claim if is_in_order(old script) { is_in_order(script) }
  claim if succeeds and is_in_order(old script) and result is :merged(ids) {
    is_in_place(script, :add_scene(wanted), follows, ids)
  }

  position = if follows is some(id) {
    end_of_scene(script, script.paragraphs[id].scene)
  } else if wanted.after == "start" {
    0
  } else {
    end_of_scene(script, wanted.after)
  }

  previous = script.at(position - 1)
  number =
    numbering.new_scene_number(previous?.scene, script.at(position)?.scene, script.scene_numbers())
  page = previous?.page else 1

  added =
    wanted.scene.contents().map(content => Paragraph(content, page, number, script.revision + 1))
  prove if is_in_order(script) { outline.fits_in(script, position, added) }
  ids = script.add(position, added)
  proof landing.surrounds_added(old script, script, position, ids)
  :merged(ids)
}

fn end_of_scene(script: Script, scene: Str) -> Size {
  last = script.order.find_last_where(id => script.paragraphs[id].scene == scene)
  (last else fail Refusal.unknown_scene) + 1
}

// This replaces the whole scene, so it clashes with a change to any of its paragraphs.
fn omit_scene(edit script: Script, base: Revision, wanted: OmitScene) -> Outcome {
  // Omitting a scene that's as its author saw it doesn't have to wait.
  claim if base <= script.revision
      and (any was in old script.paragraphs {
        was.scene == wanted.scene and was.body is not :omitted
      })
      and every was in old script.paragraphs {
        if was.scene == wanted.scene { was.changed_in <= base }
      } {
    succeeds and result is :merged(_)
  }

  claim if succeeds and result is :merged(ids) {
    has_landed(script, :omit_scene(wanted), ids, script.revision + 1)
  }

  claim if is_in_order(old script) { is_in_order(script) }
  claim if succeeds and is_in_order(old script) and result is :merged(ids) {
    is_in_place(script, :omit_scene(wanted), none, ids)
  }

  var is_known = false, is_standing = false, is_contested = false
  for at, paragraph in script.paragraphs {
    invariant is_standing
      == script.paragraphs[..at].any(it => it.scene == wanted.scene and it.body is not :omitted)

    if paragraph.scene != wanted.scene { continue }
    is_known = true
    if paragraph.body is :omitted { continue }
    is_standing = true
    if clashes(script, base, paragraph) { is_contested = true }
  }

  if not is_known { fail Refusal.unknown_scene }
  if not is_standing { return :unchanged }
  if is_contested { return :clashed }

  proof outline.has_a_heading(script, wanted.scene)
  revision = script.revision + 1
  for edit paragraph in script.paragraphs {
    if paragraph.scene == wanted.scene and paragraph.body is not :omitted {
      paragraph.body = :omitted
      paragraph.changed_in = revision
    }
  }

  :merged([])
}
