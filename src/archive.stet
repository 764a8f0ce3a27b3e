// Moves a script between its rows in the store and the plain values that the rest works on.
import error
import server/private_rows { Private }
import ./access { Viewer }
import ./binder { Binder }
import ./script { Script }
import ./state { Cover, State }

// A feature film has about 200 scenes, 2,000 paragraphs and 150 KB of text.
const max_scenes = 2_000
const max_paragraphs = 20_000
const max_text_bytes = 1_000_000

pub fn check_size(script: Script) {
  fits = script.paragraphs.size <= max_paragraphs
    and script.paragraphs.count(paragraph => paragraph.is_heading) <= max_scenes
    and script.paragraphs.sum(paragraph => paragraph.stored_bytes()) <= max_text_bytes

  if not fits {
    fail error.new(
      422,
      "a script may have {max_scenes} scenes, {max_paragraphs} paragraphs and {max_text_bytes} bytes of text",
      code: "script_too_large",
    )
  }
}

pub fn cover(state: State, viewer: Viewer) -> Cover {
  viewer.open(state.covers.get(viewer.script_id()) else panic("a crew has no script"))
}

pub fn load(state: State, viewer: Viewer) -> Script {
  Cover { revision, order, .. } = cover(state, viewer)
  rows = state.paragraphs.all().under(viewer.script_id())
  Script { revision, order, paragraphs: rows.map(row => viewer.open(row.value())) }
}

// Its slots are in the order of their pages.
pub fn load_binder(state: State, viewer: Viewer) -> Binder {
  var binder = Binder {}
  for row in state.slots.all().under(viewer.script_id()) {
    binder.slots[row.key().1] = viewer.open(row.value())
  }

  binder
}

// Saves a revision that has just been made, and issues its pages.
pub fn save(edit state: State, viewer: Viewer, script: Script) {
  check_size(script)
  id = viewer.script_id()
  updated = Cover { ..cover(state, viewer), revision: script.revision, order: script.order }
  state.covers.put(id, Private(id, updated))

  for paragraph_id, paragraph in script.paragraphs {
    if paragraph.changed_in == script.revision {
      state.paragraphs.put((id, paragraph_id), Private(id, paragraph))
    }
  }

  var binder = load_binder(state, viewer)
  binder.issue(script.print_touched_pages(), script.revision)
  for number, slot in binder.slots {
    if slot.changed_in == script.revision { state.slots.put((id, number), Private(id, slot)) }
  }
}
