// The rules of a script's reading order, which the store checks on whatever is saved.
import ./script { Paragraph, Script }

// All that these rules ask about a paragraph.
pub data Place { page: Size, scene: Text, is_heading: Bool, is_omitted: Bool }

pub fn place_of(paragraph: Paragraph) -> Place {
  Paragraph { page, scene, is_heading, body, .. } = paragraph
  Place { page, scene, is_heading, is_omitted: body is :omitted }
}

pub spec fn places_of(script: Script) -> [Place] {
  script.paragraphs.map(paragraph => place_of(paragraph))
}

pub spec fn is_in_order(script: Script) -> Bool {
  holds_each_once(script.order, script.paragraphs.size) and runs_on(script.order, places_of(script))
}

pub spec fn holds_each_once(order: [Size], count: Int) -> Bool {
  order.size == count
    and (every id in order { id < count })
    and (every id in 0..count { order.has(id) })
    and order.all_distinct(id => id)
}

pub spec fn runs_on(order: [Size], places: [Place]) -> Bool {
  (every id in order { id < places.size })
    and (order.is_empty() or may_open(places[order[0]]))
    and every at in 1..order.size { may_follow(places[order[at - 1]], places[order[at]]) }
}

fn may_open(first: Place) -> Bool { first.is_heading and first.page == 1 }

// No page is skipped or returned to. Only a heading begins a scene, which is omitted as a whole.
fn may_follow(earlier: Place, later: Place) -> Bool {
  is_same_scene = later.scene == earlier.scene and later.is_omitted == earlier.is_omitted
  earlier.page <= later.page <= earlier.page + 1 and (later.is_heading or is_same_scene)
}

// `places` has each paragraph's, by its id.
pub fn is_sound(order: [Size], places: [Place]) -> Bool {
  claim result == (holds_each_once(order, places.size) and runs_on(order, places))

  var is_listed = List.filled(places.size, false)
  for at, id in order {
    invariant is_listed.size == places.size
    invariant every other in 0..places.size { is_listed[other] == order[..at].has(other) }
    invariant order[..at].all_distinct(it => it)
    invariant runs_on(order[..at], places)

    place = places.get(id) else return false
    fits = if at == 0 { may_open(place) } else { may_follow(places[order[at - 1]], place) }
    if is_listed[id] or not fits { return false }
    is_listed[id] = true
  }

  order.size == places.size and is_listed.all(it => it)
}
