// Moves a script between its rows in the store and the plain values that the rest works on.
import error
import server/private_rows { Private }
import ./access { Viewer }
import ./binder { Binder }
import ./numbering { PageNumber, SetNumber }
import ./release { Release, SetCopy, Sheet }
import ./script { NewScene, Passage, Script }
import ./state { ScriptRecord, SheetChange, OmittedWords, State, Title }
import ./swaps { Swap }

// A feature film has about 200 scenes, 2,000 paragraphs and 150 KB of text.
const max_scenes = 2_000
const max_paragraphs = 20_000
const max_text_bytes = 1_000_000

pub fn check_size(script: Script) {
  fits = script.paragraphs.size <= max_paragraphs
    and script.paragraphs.count(paragraph => paragraph.is_heading) <= max_scenes
    and script.paragraphs.sum(paragraph => paragraph.stored_bytes()) <= max_text_bytes

  if not fits {
    fail error.new(
      422,
      "a script may have {max_scenes} scenes, {max_paragraphs} paragraphs and {max_text_bytes} bytes of text",
      code: "script_too_large",
    )
  }
}

pub fn record(state: State, viewer: Viewer) -> ScriptRecord {
  viewer.open(state.scripts.get(viewer.script_id()) else panic("a crew has no script"))
}

spec fn is_kept_to_sets(state: State, viewer: Viewer) -> Bool {
  viewer.role is :crew and state.sets.row((viewer.script_id(), 0)) is not none
}

// Every route gets a draft from this or `load_binder`, so they decide who may read one.
pub fn load(state: State, viewer: Viewer) -> Script {
  claim if is_kept_to_sets(state, viewer) { fails }

  viewer.permit_draft(state)
  ScriptRecord { revision, order, .. } = record(state, viewer)
  rows = state.paragraphs.all().under(viewer.script_id())
  Script { revision, order, paragraphs: rows.map(row => viewer.open(row.value())) }
}

// Its slots are in the order of their pages.
pub fn load_binder(state: State, viewer: Viewer) -> Binder {
  claim if is_kept_to_sets(state, viewer) { fails }

  viewer.permit_draft(state)
  var binder = Binder {}
  for row in state.slots.all().under(viewer.script_id()) {
    binder.slots[row.key().1] = viewer.open(row.value())
  }

  binder
}

// Saves a revision that has just been made, and files its pages.
pub fn save(edit state: State, viewer: Viewer, script: Script) {
  check_size(script)
  id = viewer.script_id()
  updated = ScriptRecord { ..record(state, viewer), revision: script.revision, order: script.order }
  state.scripts.put(id, Private(id, updated))

  for paragraph_id, paragraph in script.paragraphs {
    if paragraph.changed_in != script.revision { continue }
    if paragraph.body is :omitted { keep_words(edit state, viewer, paragraph_id) }
    state.paragraphs.put((id, paragraph_id), Private(id, paragraph))
  }

  var binder = load_binder(state, viewer)
  binder.file(script.print_touched_pages(), script.revision)
  for number, slot in binder.slots {
    if slot.changed_in == script.revision { state.slots.put((id, number), Private(id, slot)) }
  }
}

// Sets aside what a stored paragraph says, before its omission is saved over it.
fn keep_words(edit state: State, viewer: Viewer, paragraph_id: Int) {
  id = viewer.script_id()
  stored = state.paragraphs.get((id, paragraph_id)) else panic("a new paragraph is omitted")
  content = viewer.open(stored).content() else return
  state.omitted_words.insert((id, paragraph_id), Private(id, OmittedWords { content }))
}

// A scene as it read just before it was omitted. Older data may have no words for one.
pub fn load_omitted(state: State, viewer: Viewer, scene: Str) -> NewScene? {
  claim if viewer.role is :crew { fails }

  viewer.permit(:see_omitted_words)
  script = load(state, viewer)
  words = script.order.filter(id => script.paragraphs[id].scene == scene).filter_map(id => {
    viewer.open(try state.omitted_words.get((viewer.script_id(), id))).content
  })

  heading = try words.first()
  NewScene { heading: heading.text, paragraphs: words[1..].map(content => Passage(content)) }
}

// The sets that went out under the old title keep it.
pub fn rename(edit state: State, viewer: Viewer, title: Title) {
  // It changes no page, paragraph or mark, in the draft or in a set.
  claim state.paragraphs.contents() == old state.paragraphs.contents()
  claim state.slots.contents() == old state.slots.contents()
  claim state.sets.contents() == old state.sets.contents()
  claim state.sheet_changes.contents() == old state.sheet_changes.contents()

  (id, was) = (viewer.script_id(), record(state, viewer))
  if title == was.title { return }

  for set in 0..state.sets.count_under(id) {
    if not state.former_titles.has((id, set)) {
      state.former_titles.insert((id, set), Private(id, was.title))
    }
  }

  state.scripts.put(id, Private(id, ScriptRecord { ..was, title }))
}

pub fn load_releases(state: State, viewer: Viewer) -> List<Release> {
  state.sets.all().under(viewer.script_id()).map(row => viewer.open(row.value()))
}

// The title that the script had when this set was released.
pub fn title_of_set(state: State, viewer: Viewer, set: SetNumber) -> Title {
  former =
    state.former_titles.get((viewer.script_id(), set)) else return record(state, viewer).title
  viewer.open(former)
}

// A set's copy has the latest change to each sheet, leaving out those of later sets.
pub fn load_copy(state: State, viewer: Viewer, set: SetNumber) -> SetCopy {
  id = viewer.script_id()
  var latest = Map<PageNumber, Int>()
  for row in state.sheet_changes.all().under(id) {
    (_, number, changed_in) = row.key()
    if changed_in <= set { latest[number] = changed_in }
  }

  var sheets = SetCopy()
  for number, changed_in in latest {
    stored = state.sheet_changes.get((id, number, changed_in)) else panic("a row has gone")
    if viewer.open(stored).lines is some(lines) {
      sheets[number] = Sheet { set: changed_in, lines }
    }
  }

  sheets
}

// Saves a new set as the swap from the last one's copy, so it takes room only for what it issues.
pub fn save_set(
  edit state: State,
  viewer: Viewer,
  set: SetNumber,
  release: Release,
  swap: Swap<Sheet>,
) {
  id = viewer.script_id()
  state.sets.insert((id, set), Private(id, release))
  for number, sheet in swap.insert {
    state.sheet_changes.insert((id, number, set), Private(id, SheetChange { lines: sheet.lines }))
  }

  for number in swap.remove {
    if not swap.insert.has(number) {
      state.sheet_changes.insert((id, number, set), Private(id, SheetChange { lines: none }))
    }
  }
}
