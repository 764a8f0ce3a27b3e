// The stored data, and the rules that it follows. Rows are kept in memory, and each change is
// synced to a log on disk before its response is sent.
import json
import server/private_rows { Private, Reader }
import server/saved_state { Tx }
import server/store
import ./binder { Slot }
import ./merge { Change }
import ./numbering { PageNumber }
import ./outline
import ./release { Release }
import ./roles { Action, Role }
import ./script { Paragraph }
import ./sheets { Line }
import ./typeset { Content, Revision }

// A script's waiting clashes have this much room. Settled ones have no limit, since only a
// coordinator can add to them.
const max_clashes = 10_000
const max_clash_bytes = 10_000_000

const max_crew = 2_000
const max_scripts_per_creator = 1_000
pub const max_sets = 200

pub type Title = Text where 1 <= it.size <= 500

// What's stored about a script as a whole.
pub data Cover { title: Title, creator: Text, revision: Revision = 0, order: List<Size> = [] }

pub data CoverIndexes { creator: store.Index<Text> }

pub CoverIndexes is store.Indexes<Text, Private<Cover>> {
  fn add_keys(edit self, _id: Text, stored: Private<Cover>) {
    @creator.add(stored.read_for_index(@creator).creator)
  }
}

pub data ParagraphIndexes { scene: store.Index<(Text, Text)> }

// No change can give a second heading a scene's number, even if that scene is omitted.
pub ParagraphIndexes is store.Indexes<(Text, Int), Private<Paragraph>> {
  fn add_keys(edit self, key: (Text, Int), stored: Private<Paragraph>) {
    paragraph = stored.read_for_index(@scene)
    if paragraph.is_heading { @scene.add_unique((key.0, paragraph.scene)) }
  }
}

pub type ClashStatus = waiting | accepted | rejected

// A change that was set aside for the coordinator. It's kept as it was sent, even once it's
// settled.
pub data Clash {
  author: Text,
  sent_at: Moment,
  base: Revision,
  change: Change,
  status: ClashStatus = :waiting,
}

// What it counts toward a script's room. JSON gives even the shortest paragraph some weight.
fn Clash.bytes(self) -> Size { json.encode(@change).size }

// The keys of `waiting` are scripts, and its amounts are bytes.
pub data ClashIndexes { status: store.Index<(Text, Text)>, waiting: store.Index<Text> }

pub ClashIndexes is store.Indexes<(Text, Text), Private<Clash>> {
  fn add_keys(edit self, key: (Text, Text), stored: Private<Clash>) {
    clash = stored.read_for_index(@status)
    @status.add((key.0, clash.status.name))
    if clash.status is :waiting { @waiting.add_amount(key.0, clash.bytes()) }
  }
}

pub data SeatIndexes { member: store.Index<Text>, coordinated: store.Index<Text> }

pub SeatIndexes is store.Indexes<(Text, Text), Role> {
  fn add_keys(edit self, key: (Text, Text), role: Role) {
    (script_id, member) = key
    @member.add(member)
    if role is :coordinator { @coordinated.add(script_id) }
  }
}

// What one set did to one page number. `lines` is none if it withdrew a lettered page. A set that
// leaves a sheet as it was has no row for it.
pub data Issue { lines: List<Line>? }

// What a paragraph said when its scene was omitted. One that was cut by then has no row.
pub data OmittedWords { content: Content }

// Every key begins with a script's id, and that id is the owner of each `Private` row. The rest of
// a seat's key is its member's id. The keys of `sets` and `issues` end with a set's number.
pub type State {
  pub covers: store.Table<Text, Private<Cover>, store.InMemory, CoverIndexes> = store.Table(),
  pub paragraphs: store.Table<(Text, Int), Private<Paragraph>, store.InMemory, ParagraphIndexes> =
    store.Table(),
  pub slots: store.Table<(Text, PageNumber), Private<Slot>> = store.Table(),
  pub clashes: store.Table<(Text, Text), Private<Clash>, store.InMemory, ClashIndexes> =
    store.Table(),
  pub seats: store.Table<(Text, Text), Role, store.InMemory, SeatIndexes> = store.Table(),
  pub sets: store.Table<(Text, Int), Private<Release>> = store.Table(),
  pub issues: store.Table<(Text, PageNumber, Int), Private<Issue>> = store.Table(),

  // The title that a set went out with, under the set's key. A set has a row here only if its
  // script has been renamed since.
  pub former_titles: store.Table<(Text, Int), Private<Title>> = store.Table(),

  // These are under their paragraphs' keys. They count toward no limit, so they're kept apart from
  // the paragraphs, which every edit loads.
  pub omitted_words: store.Table<(Text, Int), Private<OmittedWords>> = store.Table(),
}

pub State is store.Tables

pub const database = saved_state.Database<State>.new()

pub State is saved_state.Stored {
  keeps_members = true

  // This runs after every change, whichever route made it. If a rule is broken, nothing is saved.
  fn rules(before: State, after: State, edit tx: Tx) {
    // A new table won't compile until it's listed here.
    State {
      covers,
      paragraphs,
      slots,
      clashes: _,
      seats: _,
      sets: _,
      issues: _,
      former_titles: _,
      omitted_words: _,
    } = after

    is_kept = covers.all_changes(before.covers, (id, _, cover) => cover?.owner == id)
    tx.guard_rule("a script is never removed or given to another crew", is_kept)

    within_quota = covers.count_by(it => it.creator, tx.user_id) <= max_scripts_per_creator
    tx.guard_rule(
      "a member creates at most 1,000 scripts",
      within_quota,
      message: "You have created too many scripts.",
    )

    is_locked = paragraphs.all_changes(before.paragraphs, ((id, _), was, now) => {
      reader = private_rows.read_as(id)
      stays_locked(was?.read(reader), now?.read(reader))
    })

    tx.guard_rule("a paragraph keeps its page and its scene", is_locked)

    // Otherwise a reader who holds the latest revision would never be sent the page.
    is_dated = slots.all_changes(before.slots, ((id, _), _, now) => {
      reader = private_rows.read_as(id)
      now?.read(reader) is some(slot) and is_new_revision(before, after, reader, slot.changed_in)
    })

    tx.guard_rule("a page changes only in a new revision", is_dated)

    stays_omitted = paragraphs.all_changes(before.paragraphs, ((id, _), was, now) => {
      was?.read(private_rows.read_as(id))?.body != some(:omitted) or now == was
    })

    tx.guard_rule("an omitted scene stays omitted", stays_omitted)

    // This covers its pages and paragraphs too, since they change only along with its revision.
    by_editor = covers.all_changes(before.covers, (id, _, _) => {
      before.allows(tx.user_id, id, :change_text) or before.allows(tx.user_id, id, :change_scenes)
    })

    tx.guard_rule("only its editors change a script", by_editor)

    guard_order(before, after, edit tx)
    guard_clashes(before, after, edit tx)
    guard_crew(before, after, edit tx)
    guard_sets(before, after, edit tx)
    guard_titles(before, after, edit tx)
    guard_omitted_words(before, after, edit tx)
  }
}

// Whether the change from `before` to `after` is the one that makes this revision.
fn is_new_revision(before: State, after: State, reader: Reader, revision: Revision) -> Bool {
  revision == before.next_revision(reader) and after.next_revision(reader) == revision + 1
}

// This runs for each row that changes, so it reads the cover in place. `get` would copy its order.
fn State.next_revision(self, reader: Reader) -> Int {
  @covers.read(reader.owner, stored => {
    if stored.read(reader) is some(cover) { cover.revision + 1 } else { 0 }
  }) else 0
}

fn stays_locked(was: Paragraph?, now: Paragraph?) -> Bool {
  later = now else return false
  earlier = was else return true
  later.page == earlier.page
    and later.scene == earlier.scene
    and later.is_heading == earlier.is_heading
}

fn guard_clashes(before: State, after: State, edit tx: Tx) {
  is_settled_fairly = after.clashes.all_changes(before.clashes, ((id, _), was, now) => {
    reader = private_rows.read_as(id)
    may_settle = before.allows(tx.user_id, id, :settle_clashes)
    is_fair_step(was?.read(reader), now?.read(reader), may_settle)
  })

  tx.guard_rule(
    "a clash is kept for good, and only a coordinator settles it, once",
    is_settled_fairly,
  )

  // The room is checked only when a clash enters it, since older data may have more than fits.
  has_room = after.clashes.all_changes(before.clashes, ((id, _), was, _) => {
    was is not none or after.waiting_clashes_fit(id)
  })

  tx.guard_rule(
    "a script's waiting clashes fit their room",
    has_room,
    message: "Too many changes are waiting for the coordinator, so edit the latest revision.",
  )
}

fn State.waiting_clashes_fit(self, script_id: Str) -> Bool {
  @clashes.count_by(it => it.waiting, script_id) <= max_clashes
    and @clashes.sum_by(it => it.waiting, script_id) <= max_clash_bytes
}

fn is_fair_step(was: Clash?, now: Clash?, may_settle: Bool) -> Bool {
  // A clash is never lost, and nor is any of its text.
  claim if result and was is some(kept) { now?.change == kept.change }

  later = now else return false
  earlier = was else return later.status is :waiting
  may_settle and earlier == Clash { ..later, status: :waiting }
}

// Whether the member could do this before the change. Anyone may set up a script that's new.
fn State.allows(self, member: Str, script_id: Str, action: Action) -> Bool {
  if not @covers.has(script_id) { return true }
  @seats.get((script_id, member)) is some(role) and roles.may(role, action)
}

// Checking a script reads all of its paragraphs, so that's done once, when its cover changes. The
// first rule sees that no paragraph changes without it.
fn guard_order(before: State, after: State, edit tx: Tx) {
  is_dated = after.paragraphs.all_changes(before.paragraphs, ((id, _), _, now) => {
    reader = private_rows.read_as(id)
    now?.read(reader) is some(paragraph)
      and is_new_revision(before, after, reader, paragraph.changed_in)
  })

  tx.guard_rule("a paragraph changes only in a new revision", is_dated)

  // Rewrites and cuts change nothing that the check looks at, so they're spared it.
  keeps_places = after.paragraphs.all_changes(before.paragraphs, ((id, _), was, now) => {
    reader = private_rows.read_as(id)
    was is some(earlier)
      and now is some(later)
      and place_in(earlier, reader) == place_in(later, reader)
  })

  is_in_order = after.covers.all_changes(before.covers, (id, was, now) => {
    reader = private_rows.read_as(id)
    is_same = keeps_places and was?.read(reader)?.order == now?.read(reader)?.order
    is_same or after.is_in_order(reader)
  })

  tx.guard_rule("a script reads in order", is_in_order)
}

fn State.is_in_order(self, reader: Reader) -> Bool {
  stored = @covers.get(reader.owner) else return false
  cover = stored.read(reader) else return false
  var places = List<outline.Place>()
  for row in @paragraphs.all().under(reader.owner) {
    if row.key().1 != places.size { return false }
    places.push(row.read(paragraph => place_in(paragraph, reader)) else return false)
  }

  outline.is_sound(cover.order, places)
}

fn place_in(stored: Private<Paragraph>, reader: Reader) -> outline.Place? {
  outline.place_of(try stored.read(reader))
}

fn guard_crew(before: State, after: State, edit tx: Tx) {
  is_allowed = after.seats.all_changes(before.seats, ((id, _), _, _) => {
    before.allows(tx.user_id, id, :manage_crew)
  })

  tx.guard_rule("only a coordinator changes the crew", is_allowed)

  is_coordinated = after.seats.all_changes(before.seats, ((id, _), _, _) => {
    after.seats.count_by(it => it.coordinated, id) > 0
  })

  tx.guard_rule(
    "a script has a coordinator",
    is_coordinated,
    message: "A script needs a coordinator, so appoint another first.",
  )

  has_room = after.seats.all_changes(before.seats, ((id, _), _, _) => {
    after.seats.count_under(id) <= max_crew
  })

  tx.guard_rule("a crew has at most 2,000 people", has_room, message: "The crew is full.")
}

// A set's copy is made of its own issues and those of the earlier sets. So it can't change, as long
// as rows are only added, and only under the number of the set that's being released.
fn guard_sets(before: State, after: State, edit tx: Tx) {
  only_adds_set = after.sets.all_changes(before.sets, ((id, set), was, now) => {
    was is none and now?.owner == id and is_new_set(before, after, id, set)
  })

  only_adds_sheets = after.issues.all_changes(before.issues, ((id, _, set), was, now) => {
    was is none and now?.owner == id and is_new_set(before, after, id, set)
  })

  tx.guard_rule("a released set never changes", only_adds_set and only_adds_sheets)

  by_coordinator = after.sets.all_changes(before.sets, ((id, _), _, _) => {
    before.allows(tx.user_id, id, :release_sets)
  })

  tx.guard_rule("only a coordinator releases a set", by_coordinator)

  // Marks are turned into sets by these revisions.
  is_of_latest = after.sets.all_changes(before.sets, ((id, _), _, now) => {
    reader = private_rows.read_as(id)
    now?.read(reader)?.revision == after.next_revision(reader) - 1
  })

  tx.guard_rule("a set is of the latest revision", is_of_latest)

  has_room = after.sets.all_changes(before.sets, ((_, set), _, _) => set < max_sets)
  tx.guard_rule("a script has at most 200 sets", has_room)
}

// Whether the change from `before` to `after` is the one that releases this set.
fn is_new_set(before: State, after: State, script_id: Str, set: Int) -> Bool {
  set == before.sets.count_under(script_id) and after.sets.has((script_id, set))
}

fn guard_titles(before: State, after: State, edit tx: Tx) {
  by_coordinator = all_renames(before, after, (reader, _, _) => {
    before.allows(tx.user_id, reader.owner, :rename)
  })

  tx.guard_rule("only a coordinator renames a script", by_coordinator)

  // This covers its pages and paragraphs too, since they change only along with its revision.
  only_retitles =
    all_renames(before, after, (_, was, now) => now == Cover { ..was, title: now.title })
  tx.guard_rule("a rename changes only the title", only_retitles)

  // A set's title could change through its script's cover, or through its own row.
  renames_keep_it = all_renames(before, after, (reader, _, _) => {
    released = before.sets.all().under(reader.owner)
    released.all(row => keeps_title(before, after, reader, row.key().1))
  })

  rows_keep_it = after.former_titles.all_changes(before.former_titles, ((id, set), _, _) => {
    before.sets.has((id, set)) and keeps_title(before, after, private_rows.read_as(id), set)
  })

  tx.guard_rule("a released set keeps its title", renames_keep_it and rows_keep_it)
}

fn keeps_title(before: State, after: State, reader: Reader, set: Int) -> Bool {
  after.title_of_set(reader, set) == before.title_of_set(reader, set)
}

// The title that the reader's script had when this set was released.
fn State.title_of_set(self, reader: Reader, set: Int) -> Title? {
  if @former_titles.get((reader.owner, set)) is some(former) { return former.read(reader) }
  try @covers.read(reader.owner, stored => copy stored.read(reader)?.title)
}

// Tests each script whose title has changed, given its cover before and after.
fn all_renames(before: State, after: State, holds: fn(Reader, Cover, Cover) -> Bool) -> Bool {
  after.covers.all_changes(before.covers, (id, was, now) => {
    reader = private_rows.read_as(id)
    earlier = was?.read(reader) else return true
    later = now?.read(reader) else return false
    later.title == earlier.title or holds(reader, earlier, later)
  })
}

fn guard_omitted_words(before: State, after: State, edit tx: Tx) {
  are_kept = after.paragraphs.all_changes(before.paragraphs, (key, was, now) => {
    content = words_omitted(was, now, private_rows.read_as(key.0)) else return true
    after.omitted_words.get(key) == Private(key.0, OmittedWords { content })
  })

  // The first test has checked what such a row says.
  only_adds_those = after.omitted_words.all_changes(before.omitted_words, (key, _, _) => {
    reader = private_rows.read_as(key.0)
    words_omitted(before.paragraphs.get(key), after.paragraphs.get(key), reader) is not none
  })

  tx.guard_rule("an omitted scene's words are kept as they were", are_kept and only_adds_those)
}

// What a paragraph said, if this is the change that omits it.
fn words_omitted(was: Private<Paragraph>?, now: Private<Paragraph>?, reader: Reader) -> Content? {
  (earlier, later) = (try was?.read(reader), try now?.read(reader))
  if later.body is :omitted { earlier.content() } else { none }
}
