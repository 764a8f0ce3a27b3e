// The stored data: its tables, and then their rows and indexes. The rules that it follows are in
// store_rules/. Rows are kept in memory, and each change is synced to a log on disk before its
// response is sent.
part store_rules/scripts, store_rules/locks, store_rules/revisions, store_rules/order
part store_rules/clashes, store_rules/crew, store_rules/sets, store_rules/titles
part store_rules/omitted_words

import json
import server/private_rows { Private, Reader }
import server/saved_state { Tx }
import server/store
import ./binder { Slot }
import ./merge { Change }
import ./numbering { PageNumber }
import ./outline
import ./release { Release }
import ./roles { Action, Role }
import ./script { Paragraph }
import ./sheets { Line }
import ./typeset { Content, Revision }

// Every key begins with a script's id, and that id is the owner of each `Private` row.
pub type State {
  pub scripts: store.Table<Text, Private<ScriptRecord>, store.InMemory, ScriptIndexes> =
    store.Table(),
  pub paragraphs: store.Table<(Text, Int), Private<Paragraph>, store.InMemory, ParagraphIndexes> =
    store.Table(),

  // The draft's sheets, as they were last printed.
  pub slots: store.Table<(Text, PageNumber), Private<Slot>> = store.Table(),

  pub clashes: store.Table<(Text, Text), Private<Clash>, store.InMemory, ClashIndexes> =
    store.Table(),

  // Each person's role on a script, under their member id.
  pub seats: store.Table<(Text, Text), Role, store.InMemory, SeatIndexes> = store.Table(),

  // The keys of these two end with a set's number.
  pub sets: store.Table<(Text, Int), Private<Release>> = store.Table(),
  pub sheet_changes: store.Table<(Text, PageNumber, Int), Private<SheetChange>> = store.Table(),

  // The title that a set went out with, under the set's key. A set has a row here only if its
  // script has been renamed since.
  pub former_titles: store.Table<(Text, Int), Private<Title>> = store.Table(),

  // These are under their paragraphs' keys. They count toward no limit, so they're kept apart from
  // the paragraphs, which every edit loads.
  pub omitted_words: store.Table<(Text, Int), Private<OmittedWords>> = store.Table(),
}

// The data on disk keeps the name that each table was first saved under.
pub State is store.Tables {
  scripts as "covers"
  sheet_changes as "issues"
}

pub const database = saved_state.Database<State>.new()

pub State is saved_state.Stored {
  keeps_members = true

  // This runs after every change, whichever route made it. If a rule is broken, nothing is saved.
  fn rules(before: State, after: State, edit tx: Tx) {
    // A new table won't compile until it's listed here, as a reminder to give it rules.
    State {
      scripts: _,
      paragraphs: _,
      slots: _,
      clashes: _,
      seats: _,
      sets: _,
      sheet_changes: _,
      former_titles: _,
      omitted_words: _,
    } = after

    guard_scripts(before, after, edit tx)
    guard_locks(before, after, edit tx)
    guard_revisions(before, after, edit tx)
    guard_order(before, after, edit tx)
    guard_clashes(before, after, edit tx)
    guard_crew(before, after, edit tx)
    guard_sets(before, after, edit tx)
    guard_titles(before, after, edit tx)
    guard_omitted_words(before, after, edit tx)
  }
}

pub type Title = Text where 1 <= it.size <= 500

// What's stored about a script as a whole.
pub data ScriptRecord {
  title: Title,
  creator: Text,
  revision: Revision = 0,
  order: List<Size> = [],
}

pub data ScriptIndexes { creator: store.Index<Text> }

pub ScriptIndexes is store.Indexes<Text, Private<ScriptRecord>> {
  fn add_keys(edit self, _id: Text, stored: Private<ScriptRecord>) {
    @creator.add(stored.read_for_index(@creator).creator)
  }
}

pub data ParagraphIndexes { scene: store.Index<(Text, Text)> }

// No change can give a second heading a scene's number, even if that scene is omitted.
pub ParagraphIndexes is store.Indexes<(Text, Int), Private<Paragraph>> {
  fn add_keys(edit self, key: (Text, Int), stored: Private<Paragraph>) {
    paragraph = stored.read_for_index(@scene)
    if paragraph.is_heading { @scene.add_unique((key.0, paragraph.scene)) }
  }
}

pub type ClashStatus = waiting | accepted | rejected

// A change that was set aside for the coordinator. It's kept as it was sent, even once it's
// settled.
pub data Clash {
  author: Text,
  sent_at: Moment,
  base: Revision,
  change: Change,
  status: ClashStatus = :waiting,
}

// What it counts toward a script's room. JSON gives even the shortest paragraph some weight.
fn Clash.bytes(self) -> Size { json.encode(@change).size }

// The keys of `waiting` are scripts, and its amounts are bytes.
pub data ClashIndexes { status: store.Index<(Text, Text)>, waiting: store.Index<Text> }

pub ClashIndexes is store.Indexes<(Text, Text), Private<Clash>> {
  fn add_keys(edit self, key: (Text, Text), stored: Private<Clash>) {
    clash = stored.read_for_index(@status)
    @status.add((key.0, clash.status.name))
    if clash.status is :waiting { @waiting.add_amount(key.0, clash.bytes()) }
  }
}

pub data SeatIndexes { member: store.Index<Text>, coordinated: store.Index<Text> }

pub SeatIndexes is store.Indexes<(Text, Text), Role> {
  fn add_keys(edit self, key: (Text, Text), role: Role) {
    (script_id, member) = key
    @member.add(member)
    if role is :coordinator { @coordinated.add(script_id) }
  }
}

// What one set did to one page number. `lines` is none if it withdrew a lettered page. A set that
// leaves a sheet as it was has no row for it.
pub data SheetChange { lines: List<Line>? }

// What a paragraph said when its scene was omitted. One that was cut by then has no row.
pub data OmittedWords { content: Content }
