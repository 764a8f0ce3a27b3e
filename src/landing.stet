// What it means for a change to be in a script. Only claims use this.
import ./merge { spares_unseen_work, Change, Outcome }
import ./outline { is_in_order }
import ./script { Paragraph, Script }
import ./typeset { Content }

// Whether the change asks to rewrite, cut or omit this paragraph.
pub spec fn names(change: Change, id: Int, paragraph: Paragraph) -> Bool {
  match change {
    :rewrite(wanted) => id == wanted.paragraph
    :cut(wanted) => id == wanted.paragraph
    :omit_scene(wanted) => paragraph.scene == wanted.scene
    :insert(_) | :add_scene(_) => false
  }
}

// Whether the change replaces this paragraph, or was to follow it in a scene that's now omitted.
pub spec fn stands_in_way(change: Change, id: Int, paragraph: Paragraph) -> Bool {
  names(change, id, paragraph)
    or (change is :insert(wanted) and id == wanted.after and paragraph.body is :omitted)
}

// Whether something in the change's way has changed since its author read the script.
pub spec fn is_overtaken(script: Script, change: Change, base: Int) -> Bool {
  any id, paragraph in script.paragraphs {
    paragraph.changed_in > base and stands_in_way(change, id, paragraph)
  }
}

// Whether the change makes sense in this script, and would make a difference to it.
pub spec fn is_worth_making(script: Script, change: Change) -> Bool {
  match change {
    :rewrite(wanted) => script.paragraphs.get(wanted.paragraph) is some(was)
      and was.body is not :omitted
      and was.is_heading == (wanted.content.kind is :heading)
      and was.content() != wanted.content
    :cut(wanted) => script.paragraphs.get(wanted.paragraph) is some(was)
      and was.body is :written(..)
      and not was.is_heading
    :insert(wanted) => script.paragraphs.get(wanted.after) is some(was) and was.body is not :omitted
    :add_scene(wanted) => wanted.after == "start"
      or any id in script.order { script.paragraphs.get(id)?.scene == wanted.after }
    :omit_scene(wanted) => any was in script.paragraphs {
      was.scene == wanted.scene and was.body is not :omitted
    }
  }
}

pub spec fn count_added(outcome: Outcome) -> Int {
  if outcome is :merged(added) { added.size } else { 0 }
}

pub spec fn says(script: Script, id: Size, wanted: Content, revision: Int) -> Bool {
  script.paragraphs.get(id) is some(now)
    and now.changed_in == revision
    and now.body is :written(content, rows)
    and content == wanted
    and typeset.spells(rows, content)
}

// `added` has the ids that the change was told its new paragraphs have.
pub spec fn has_landed(script: Script, change: Change, added: [Size], revision: Int) -> Bool {
  match change {
    :rewrite(wanted) =>
      added.is_empty() and says(script, wanted.paragraph, wanted.content, revision)
    :cut(wanted) => added.is_empty()
      and script.paragraphs.get(wanted.paragraph) is some(now)
      and now.changed_in == revision
      and now.body is :cut
    :insert(wanted) => added.size == wanted.paragraphs.size
      and every i in 0..added.size { says(script, added[i], wanted.paragraphs[i], revision) }
    :add_scene(wanted) => added.size == wanted.scene.paragraphs.size + 1
      and says(script, added[0], Content { kind: :heading, text: wanted.scene.heading }, revision)
      and every i in 1..added.size {
        says(script, added[i], wanted.scene.paragraphs[i - 1], revision)
      }
    :omit_scene(wanted) => added.is_empty() and any now in script.paragraphs {
      now.scene == wanted.scene and now.changed_in == revision and now.body is :omitted
    }
  }
}

// Whether both insert after the same paragraph, or both add a scene at the same place.
pub spec fn share_a_place(first: Change, second: Change) -> Bool {
  (first is :insert(one) and second is :insert(other) and one.after == other.after)
    or (first is :add_scene(one) and second is :add_scene(other) and one.after == other.after)
}

// Of the changes that have these outcomes, the last that added at the same place as the next one.
pub spec fn addition_before(changes: [Change], outcomes: [Outcome]) -> Int? {
  require outcomes.size < changes.size
  claim every i in 0..outcomes.size {
    if share_a_place(changes[i], changes[outcomes.size]) and outcomes[i] is :merged(_) {
      result is some(last) and i <= last
    }
  } by {
    prove range_list(0, outcomes.size)[i] == i
  }

  next = changes[outcomes.size]
  range_list(0, outcomes.size)
    .find_last_where(i => share_a_place(changes[i], next) and outcomes[i] is :merged(_))
}

pub spec fn ids_added(outcome: Outcome) -> [Size] {
  if outcome is :merged(added) { added } else { [] }
}

// The paragraph that the next change has to go on from.
pub spec fn predecessor(changes: [Change], outcomes: [Outcome]) -> Size? {
  require outcomes.size < changes.size

  ids_added(outcomes[try addition_before(changes, outcomes)]).last()
}

pub spec fn are_in_place(script: Script, changes: [Change], outcomes: [Outcome]) -> Bool {
  outcomes.size <= changes.size and every i in 0..outcomes.size {
    if outcomes[i] is :merged(added) {
      is_in_place(script, changes[i], predecessor(changes, outcomes[..i]), added)
    }
  }
}

// Where new paragraphs go, and how far an omission reaches, in a script that's in order. `follows`
// is the last paragraph that the same edit had already added at that place.
pub spec fn is_in_place(script: Script, change: Change, follows: Size?, added: [Size]) -> Bool {
  match change {
    :rewrite(_) | :cut(_) => true
    :insert(wanted) => is_after_paragraph(script, added, follows else wanted.after)
    :add_scene(wanted) => if follows is some(id) {
      script.paragraphs.get(id) is some(earlier)
        and is_after_scene(script, added, earlier.scene)
        and surroundings(script, added) is some((above, _))
        and above.has(id)
    } else if wanted.after == "start" {
      surroundings(script, added) is some((above, _))
        and above.is_empty()
        and are_on(script, added, 1)
    } else {
      is_after_scene(script, added, wanted.after)
    }
    :omit_scene(wanted) => is_omitted(script, wanted.scene)
  }
}

spec fn is_after_paragraph(script: Script, added: [Size], id: Size) -> Bool {
  surroundings(script, added) is some((above, _))
    and above.last() == id
    and script.paragraphs.get(id) is some(anchor)
    and are_on(script, added, anchor.page)
}

spec fn is_after_scene(script: Script, added: [Size], scene: Text) -> Bool {
  surroundings(script, added) is some((above, below))
    and above.last() is some(last)
    and script.paragraphs.get(last) is some(previous)
    and previous.scene == scene
    and are_on(script, added, previous.page)
    and every id in below {
      script.paragraphs.get(id) is some(later) and later.scene != scene
    }
}

// The paragraphs that were already there, before these and after them. It's none unless these were
// put in as one run.
pub spec fn surroundings(script: Script, added: [Size]) -> ([Size], [Size])? {
  first = try added.first()
  if first + added.size > script.paragraphs.size { return none }
  order = script.order_of_first(first + added.size)
  start = try order.find(first)
  end = start + added.size
  if end <= order.size and order[start..end] == added {
    (order[..start], order[end..])
  } else {
    none
  }
}

spec fn are_on(script: Script, ids: [Size], page: Size) -> Bool {
  every id in ids { script.paragraphs.get(id)?.page == page }
}

// The whole scene is omitted, and its heading is still there to print the placeholder.
pub spec fn is_omitted(script: Script, scene: Text) -> Bool {
  (any paragraph in script.paragraphs { paragraph.scene == scene and paragraph.is_heading })
    and every paragraph in script.paragraphs {
      if paragraph.scene == scene { paragraph.body is :omitted }
    }
}

pub spec fn keeps_omissions(was: Script, now: Script) -> Bool {
  every scene: Text {
    if is_omitted(was, scene) { is_omitted(now, scene) }
  }
}

pub proof fn stays_landed(
  was: Script,
  now: Script,
  change: Change,
  added: [Size],
  base: Int,
  revision: Int,
) {
  require spares_unseen_work(was, now, base), base < revision
  claim if has_landed(was, change, added, revision) { has_landed(now, change, added, revision) }
}

pub proof fn surrounds_added(was: Script, now: Script, position: Size, added: [Size]) {
  require position <= was.order.size, not added.is_empty()
  require added == range_list(was.paragraphs.size, now.paragraphs.size)
  require now.order == was.order[..position] + added + was.order[position..]
  claim if is_in_order(was) {
    surroundings(now, added) is some((above, below))
      and above == was.order[..position]
      and below == was.order[position..]
  }

  if is_in_order(was) {
    count = added[0] + added.size
    filter_all(now.order, id => id < count)
  }
}
