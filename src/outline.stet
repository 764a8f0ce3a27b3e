// The rules of a script's reading order. Merging is proved to keep them, and the store checks them
// on whatever is saved.
import ./script { Paragraph, Script }

// All that these rules ask about a paragraph.
pub data Place { page: Size, scene: Text, is_heading: Bool, is_omitted: Bool }

pub fn place_of(paragraph: Paragraph) -> Place {
  Paragraph { page, scene, is_heading, body, .. } = paragraph
  Place { page, scene, is_heading, is_omitted: body is :omitted }
}

pub spec fn places_of(script: Script) -> [Place] {
  script.paragraphs.map(paragraph => place_of(paragraph))
}

pub spec fn is_in_order(script: Script) -> Bool {
  holds_each_once(script.order, script.paragraphs.size) and runs_on(script.order, places_of(script))
}

pub spec fn holds_each_once(order: [Size], count: Int) -> Bool {
  order.size == count
    and (every id in order { id < count })
    and (every id in 0..count { order.has(id) })
    and order.all_distinct(id => id)
}

pub spec fn runs_on(order: [Size], places: [Place]) -> Bool {
  (every id in order { id < places.size })
    and (order.is_empty() or may_open(places[order[0]]))
    and every at in 1..order.size { may_follow(places[order[at - 1]], places[order[at]]) }
}

fn may_open(first: Place) -> Bool { first.is_heading and first.page == 1 }

// No page is skipped or returned to. Only a heading begins a scene, which is omitted as a whole.
fn may_follow(earlier: Place, later: Place) -> Bool {
  is_same_scene = later.scene == earlier.scene and later.is_omitted == earlier.is_omitted
  earlier.page <= later.page <= earlier.page + 1 and (later.is_heading or is_same_scene)
}

pub spec fn has_distinct_scenes(script: Script) -> Bool {
  every i in 0..script.paragraphs.size {
    every j in 0..i {
      if script.paragraphs[i].is_heading and script.paragraphs[j].is_heading {
        script.paragraphs[i].scene != script.paragraphs[j].scene
      }
    }
  }
}

// Whether a run of new paragraphs may go at this position.
pub spec fn fits_in(script: Script, position: Int, added: [Paragraph]) -> Bool {
  require is_in_order(script)

  if added.is_empty() or not 0 <= position <= script.order.size { return false }
  (first, last) = (place_of(added[0]), place_of(added[added.size - 1]))
  (if position == 0 { may_open(first) } else { may_follow(place_at(script, position - 1), first) })
    and (every i in 1..added.size { may_follow(place_of(added[i - 1]), place_of(added[i])) })
    and if position < script.order.size { may_follow(last, place_at(script, position)) }
}

pub proof fn adding_keeps_order(
  was: Script,
  now: Script,
  position: Size,
  added: [Paragraph],
  ids: [Size],
) {
  require position <= was.order.size
  require ids == range_list(was.paragraphs.size, now.paragraphs.size)
  require now.paragraphs == was.paragraphs + added
  require now.order == was.order[..position] + ids + was.order[position..]
  claim if is_in_order(was) and fits_in(was, position, added) { is_in_order(now) }

  if is_in_order(was) and fits_in(was, position, added) {
    prove every id in was.paragraphs.size..now.paragraphs.size {
      now.order[id - was.paragraphs.size + position] == id and now.order.has(id)
    }

    prove every id in 0..was.paragraphs.size { now.order.has(id) }
    prove every at in 1..now.order.size { may_follow(place_at(now, at - 1), place_at(now, at)) }
  }
}

pub spec fn place_at(script: Script, at: Int) -> Place {
  require 0 <= at < script.order.size and script.order[at] < script.paragraphs.size

  place_of(script.paragraphs[script.order[at]])
}

// The position of the nearest heading at or before `at`.
pub spec fn heading_over(script: Script, at: Int) -> Int {
  require is_in_order(script), 0 <= at < script.order.size
  claim 0 <= result <= at

  if at == 0 or place_at(script, at).is_heading { at } else { heading_over(script, at - 1) }
}

pub proof fn heading_covers(script: Script, at: Size) {
  require is_in_order(script), at < script.order.size
  claim place_at(script, heading_over(script, at)).is_heading
  claim every other in heading_over(script, at)..=at {
    place_at(script, other).scene == place_at(script, at).scene
      and place_at(script, other).is_omitted == place_at(script, at).is_omitted
  }

  if at > 0 { heading_covers(script, at - 1) }
}

pub proof fn has_a_heading(script: Script, scene: Text) {
  claim if is_in_order(script)
      and (any paragraph in script.paragraphs { paragraph.scene == scene }) {
    any heading in script.paragraphs { heading.scene == scene and heading.is_heading }
  }

  if is_in_order(script)
      and script.paragraphs.find_where(paragraph => paragraph.scene == scene) is some(id)
      and script.order.find_where(it => it == id) is some(at) {
    heading_covers(script, at)
  }
}

// `places` has each paragraph's, by its id.
pub fn is_sound(order: [Size], places: [Place]) -> Bool {
  claim result == (holds_each_once(order, places.size) and runs_on(order, places))

  var is_listed = List.filled(places.size, false)
  for at, id in order {
    invariant every other in 0..places.size { is_listed[other] == order[..at].has(other) }
    invariant order[..at].all_distinct(it => it)
    invariant runs_on(order[..at], places)

    place = places.get(id) else return false
    fits = if at == 0 { may_open(place) } else { may_follow(places[order[at - 1]], place) }
    if is_listed[id] or not fits { return false }
    is_listed[id] = true
  }

  order.size == places.size and is_listed.all(it => it)
}
